# What a site sent for elm-street.txt. It skipped Ann's first cut.
line 5: ann, new home at 300000
line 6: bo, price cut at 290000
line 10: ann, price cut at 295000
line 17: ann, relisting at 275000
