// The Go side of older.stet. stet adds its types and a main function to this package.
package main

import "homes/older/alerts"

type OlderMatcher struct{ matcher *alerts.Matcher }

var kinds = map[alerts.Kind]Kind{
	alerts.NewHome:   KindNewHome,
	alerts.PriceCut:  KindPriceCut,
	alerts.Relisting: KindRelisting,
	alerts.PriceRise: KindPriceRise,
}

var faults = map[Fault]alerts.Fault{
	FaultDuplicates: alerts.Duplicates,
	FaultForgetful:  alerts.Forgetful,
	FaultEager:      alerts.Eager,
	FaultOnce:       alerts.Once,
	FaultStrict:     alerts.Strict,
}

func OlderMatcherStart(fault *Fault) *OlderMatcher {
	if fault == nil {
		return &OlderMatcher{alerts.New(alerts.NoFault)}
	}
	return &OlderMatcher{alerts.New(faults[*fault])}
}

func (o *OlderMatcher) Apply(event Event) []Notice {
	sent, err := o.dispatch(event)
	if err != nil {
		// The command refuses an impossible history before either matcher sees it.
		panic(err)
	}
	notices := make([]Notice, len(sent))
	for i, notice := range sent {
		notices[i] = Notice{Person: notice.Person, Kind: kinds[notice.Kind], Price: notice.Price}
	}
	return notices
}

func (o *OlderMatcher) dispatch(event Event) ([]alerts.Notice, error) {
	switch e := event.(type) {
	case EventSave:
		s := e.Value
		search := alerts.Search{ID: s.ID, Person: s.Person, Area: s.Area, Low: s.Low, High: s.High}
		return nil, o.matcher.Save(search)
	case EventDrop:
		return nil, o.matcher.Drop(e.Search)
	case EventList:
		return o.matcher.List(e.Value.ID, e.Value.Address, e.Value.Price)
	case EventReprice:
		return o.matcher.Reprice(e.Listing, e.Price)
	case EventWithdraw:
		return nil, o.matcher.Withdraw(e.Listing)
	}
	panic("unknown kind of event")
}
