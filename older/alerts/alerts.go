// Package alerts is the website's older saved-search matcher. It tests every search on every
// change, and looks through what it has already sent to decide whether to send again.
package alerts

import (
	"fmt"
	"slices"

	"homes/older/address"
)

// Search is a saved search. Both ends of its price range are included.
type Search struct {
	ID, Person, Area string
	Low              int
	High             *int // nil if there's no top price
}

type Kind int

const (
	NewHome Kind = iota
	PriceCut
	Relisting
)

type Notice struct {
	Person string
	Kind   Kind
	Price  int
}

type listing struct {
	home  address.Home
	price int
}

type recipient struct {
	person string
	home   address.Home
}

// Matcher isn't safe for concurrent use.
type Matcher struct {
	searches  []Search
	listings  map[string]listing
	lastAsked map[address.Home]int
	sent      map[recipient][]Notice
}

func New() *Matcher {
	return &Matcher{
		listings:  map[string]listing{},
		lastAsked: map[address.Home]int{},
		sent:      map[recipient][]Notice{},
	}
}

func (m *Matcher) Save(search Search) error {
	area, err := address.Area(search.Area)
	if err != nil {
		return err
	}
	search.Area = area
	m.searches = append(m.searches, search)
	return nil
}

func (m *Matcher) Drop(id string) error {
	at := slices.IndexFunc(m.searches, func(search Search) bool { return search.ID == id })
	if at < 0 {
		return fmt.Errorf("%s isn't saved", id)
	}
	m.searches = slices.Delete(m.searches, at, at+1)
	return nil
}

func (m *Matcher) List(id, rawAddress string, price int) ([]Notice, error) {
	home, err := address.Parse(rawAddress)
	if err != nil {
		return nil, err
	}
	asked, known := m.lastAsked[home]
	m.listings[id] = listing{home, price}
	m.lastAsked[home] = price
	switch {
	case !known:
		return m.announce(home, NewHome, price), nil
	case price != asked:
		return m.announce(home, Relisting, price), nil
	}
	return nil, nil
}

func (m *Matcher) Reprice(id string, price int) ([]Notice, error) {
	before, ok := m.listings[id]
	if !ok {
		return nil, fmt.Errorf("%s isn't listed", id)
	}
	m.listings[id] = listing{before.home, price}
	m.lastAsked[before.home] = price
	if price >= before.price {
		return nil, nil
	}
	return m.announce(before.home, PriceCut, price), nil
}

func (m *Matcher) Withdraw(id string) error {
	if _, ok := m.listings[id]; !ok {
		return fmt.Errorf("%s isn't listed", id)
	}
	delete(m.listings, id)
	return nil
}

func (m *Matcher) announce(home address.Home, kind Kind, price int) []Notice {
	var notices []Notice
	for i := range m.searches {
		search := &m.searches[i]
		if !m.matches(search, home, price) {
			continue
		}
		// A notice is logged at once, so it also silences the person's other searches.
		to := recipient{search.Person, home}
		if m.hasHeard(to, price) {
			continue
		}
		notice := Notice{search.Person, kind, price}
		m.sent[to] = append(m.sent[to], notice)
		notices = append(notices, notice)
	}
	return notices
}

func (m *Matcher) matches(search *Search, home address.Home, price int) bool {
	return search.Area == home.Area && price >= search.Low &&
		(search.High == nil || price <= *search.High)
}

// hasHeard reports whether the person has been sent this price for the home, or a better one.
func (m *Matcher) hasHeard(to recipient, price int) bool {
	return slices.ContainsFunc(m.sent[to], func(sent Notice) bool { return sent.Price <= price })
}
