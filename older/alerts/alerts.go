// Package alerts is the website's older saved-search matcher. It tests every search on every
// change, and looks through what it has already sent to decide whether to send again.
package alerts

import (
	"fmt"
	"slices"

	"homes/older/address"
)

// Search is a saved search. Both ends of its price range are included.
type Search struct {
	ID, Person, Area string
	Low              int
	High             *int // nil if there's no top price
}

type Kind int

const (
	NewHome Kind = iota
	PriceCut
	Relisting
	PriceRise
)

type Notice struct {
	Person string
	Kind   Kind
	Price  int
}

// Fault is a mistake that can be switched on, to check that a comparison notices it.
type Fault int

const (
	NoFault    Fault = iota
	Duplicates       // send a notice for each matching search
	Forgetful        // forget a home when it's withdrawn
	Eager            // announce every cut, whatever the person was told
	Once             // never send a second notice about a home
	Strict           // leave out the top price of a range
)

type listing struct {
	home      address.Home
	price     int
	withdrawn bool
}

// offer is a change that may be news to those whose searches it matches.
type offer struct {
	home     address.Home
	kind     Kind
	price    int
	roseFrom int // for a PriceRise, the listing's price before
}

// sentLog has every notice about one home, by person.
type sentLog map[string][]Notice

// Matcher isn't safe for concurrent use.
type Matcher struct {
	fault    Fault
	searches []Search
	listings map[string]*listing
	// Each home's open listings, and those that were withdrawn since it last had a new price.
	recent map[address.Home][]*listing
	sent   map[address.Home]sentLog
}

func New(fault Fault) *Matcher {
	return &Matcher{
		fault:    fault,
		listings: map[string]*listing{},
		recent:   map[address.Home][]*listing{},
		sent:     map[address.Home]sentLog{},
	}
}

func (m *Matcher) Save(search Search) error {
	area, err := address.Area(search.Area)
	if err != nil {
		return err
	}
	search.Area = area
	m.searches = append(m.searches, search)
	return nil
}

func (m *Matcher) Drop(id string) error {
	at := slices.IndexFunc(m.searches, func(search Search) bool { return search.ID == id })
	if at < 0 {
		return fmt.Errorf("%s isn't saved", id)
	}
	m.searches = slices.Delete(m.searches, at, at+1)
	return nil
}

func (m *Matcher) List(id, rawAddress string, price int) ([]Notice, error) {
	home, err := address.Parse(rawAddress)
	if err != nil {
		return nil, err
	}
	recent, known := m.recent[home]
	samePrice := slices.ContainsFunc(recent, func(other *listing) bool { return other.price == price })
	m.listings[id] = &listing{home: home, price: price}
	m.recent[home] = append(recent, m.listings[id])
	if samePrice {
		return nil, nil
	}
	m.forgetWithdrawn(home)
	if known {
		return m.announce(offer{home: home, kind: Relisting, price: price}), nil
	}
	return m.announce(offer{home: home, kind: NewHome, price: price}), nil
}

func (m *Matcher) Reprice(id string, price int) ([]Notice, error) {
	repriced, ok := m.listings[id]
	if !ok {
		return nil, fmt.Errorf("%s isn't listed", id)
	}
	before := repriced.price
	repriced.price = price
	if price != before {
		m.forgetWithdrawn(repriced.home)
	}
	switch {
	case price < before:
		return m.announce(offer{home: repriced.home, kind: PriceCut, price: price}), nil
	case price > before:
		return m.announce(offer{home: repriced.home, kind: PriceRise, price: price, roseFrom: before}), nil
	}
	return nil, nil
}

func (m *Matcher) forgetWithdrawn(home address.Home) {
	m.recent[home] = slices.DeleteFunc(m.recent[home], func(old *listing) bool { return old.withdrawn })
}

func (m *Matcher) Withdraw(id string) error {
	closed, ok := m.listings[id]
	if !ok {
		return fmt.Errorf("%s isn't listed", id)
	}
	delete(m.listings, id)
	closed.withdrawn = true
	if m.fault == Forgetful {
		delete(m.recent, closed.home)
		delete(m.sent, closed.home)
	}
	return nil
}

func (m *Matcher) announce(o offer) []Notice {
	if m.sent[o.home] == nil {
		m.sent[o.home] = sentLog{}
	}
	log := m.sent[o.home]
	told := map[string]bool{}
	var notices []Notice
	for i := range m.searches {
		search := &m.searches[i]
		// A rise has to enter the range, so the price before has to be below it.
		if o.kind == PriceRise && o.roseFrom >= search.Low {
			continue
		}
		if !m.matches(search, o.home, o.price) || told[search.Person] && m.fault != Duplicates {
			continue
		}
		notice := Notice{search.Person, o.kind, o.price}
		if m.isNews(notice, log[search.Person]) {
			told[search.Person] = true
			notices = append(notices, notice)
		}
	}
	for _, notice := range notices {
		log[notice.Person] = append(log[notice.Person], notice)
	}
	return notices
}

func (m *Matcher) matches(search *Search, home address.Home, price int) bool {
	if search.Area != home.Area || price < search.Low {
		return false
	}
	return search.High == nil || price < *search.High || price == *search.High && m.fault != Strict
}

func (m *Matcher) isNews(notice Notice, earlier []Notice) bool {
	switch {
	case m.fault == Eager && notice.Kind == PriceCut:
		return true
	case m.fault == Once:
		return len(earlier) == 0
	}
	return !slices.ContainsFunc(earlier, func(sent Notice) bool { return sent.Price <= notice.Price })
}
