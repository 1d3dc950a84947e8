# Homes Worth Another Notice
Compares an older saved-search matcher, written in Go, with its indexed replacement.
