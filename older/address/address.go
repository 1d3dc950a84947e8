// Package address decides when two addresses, as agents type them, name the same home.
package address

import (
	"errors"
	"slices"
	"strings"
	"unicode"
)

// Home is an address in its standard spelling. Two addresses name the same home exactly when their
// Homes are equal.
type Home struct {
	Street string // the flat, the number or name of the house, and the street
	Area   string
}

// Words are shortened and never expanded, so that "St" needn't be guessed as Saint or Street.
var shortForms = map[string]string{
	"street": "st", "saint": "st", "road": "rd", "avenue": "ave", "lane": "ln", "drive": "dr",
	"close": "cl", "court": "ct", "crescent": "cres", "gardens": "gdns", "place": "pl",
	"square": "sq", "terrace": "ter",
	"apartment": "flat", "apt": "flat", "unit": "flat",
}

// Parse reads an address whose area comes after its last comma.
func Parse(text string) (Home, error) {
	comma := strings.LastIndex(text, ",")
	if comma < 0 {
		return Home{}, errors.New("an address ends with a comma and its area")
	}
	area, err := Area(text[comma+1:])
	if err != nil {
		return Home{}, err
	}
	street := words(text[:comma])
	if len(street) == 0 {
		return Home{}, errors.New("the address has no street")
	}
	if slices.Contains(street, "flat") {
		street = leastRotation(street)
	}
	return Home{Street: strings.Join(street, " "), Area: area}, nil
}

// Area returns the standard spelling of an area's name.
func Area(name string) (string, error) {
	// No address could be in such an area, so a search for it would stay silent for ever.
	if strings.Contains(name, ",") {
		return "", errors.New("an area's name can't have a comma")
	}
	parts := words(name)
	if len(parts) == 0 {
		return "", errors.New("the area has no name")
	}
	return strings.Join(parts, " "), nil
}

// Apostrophes are dropped, and a letter is spelled as its capital is, so ß is ss.
var respellings = strings.NewReplacer(append([]string{"'", "", "’", ""}, capitalSpellings...)...)

func words(text string) []string {
	// Two small letters can share a capital, as σ and ς do.
	lower := strings.ToLower(strings.ToUpper(text))
	parts := strings.FieldsFunc(respellings.Replace(lower), isSeparator)
	for i, word := range parts {
		if short, ok := shortForms[word]; ok {
			parts[i] = short
		}
	}
	return parts
}

func isSeparator(r rune) bool {
	return !unicode.In(r, unicode.Letter, unicode.Number, unicode.Mark)
}

// leastRotation takes the words as a ring, and starts it where it sorts first. So "flat gf 14 elm
// st" and "14 elm st flat gf" come out alike, with no guess at where the flat's name ends.
func leastRotation(words []string) []string {
	ring := slices.Concat(words, words)
	start := 0
	for rival := 1; rival < len(words); {
		same := 0
		for same < len(words) && ring[start+same] == ring[rival+same] {
			same++
		}
		// The loser's next `same` starts lose in the same way, so skipping them keeps this linear.
		if same == len(words) || ring[start+same] < ring[rival+same] {
			rival += same + 1
		} else {
			start = max(start+same+1, rival)
			rival = start + 1
		}
	}
	return ring[start : start+len(words)]
}
