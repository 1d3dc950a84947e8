// Package address decides when two addresses, as agents type them, name the same home.
package address

import (
	"errors"
	"slices"
	"strings"
	"unicode"
	"unicode/utf8"
)

// Home is an address in its standard spelling. Two addresses name the same home exactly when their
// Homes are equal.
type Home struct {
	Street string // the flat, the number or name of the house, and the street
	Area   string
}

// Words are shortened and never expanded, so that "St" needn't be guessed as Saint or Street.
var shortForms = map[string]string{
	"street": "st", "saint": "st", "road": "rd", "avenue": "ave", "lane": "ln", "drive": "dr",
	"close": "cl", "court": "ct", "crescent": "cres", "gardens": "gdns", "place": "pl",
	"square": "sq", "terrace": "ter",
	"apartment": "flat", "apt": "flat", "unit": "flat",
}

// Parse reads an address whose area comes after its last comma.
func Parse(text string) (Home, error) {
	comma := strings.LastIndex(text, ",")
	if comma < 0 {
		return Home{}, errors.New("an address ends with a comma and its area")
	}
	area, err := Area(text[comma+1:])
	if err != nil {
		return Home{}, err
	}
	street := flatFirst(words(text[:comma]))
	if len(street) == 0 {
		return Home{}, errors.New("the address has no street")
	}
	return Home{Street: strings.Join(street, " "), Area: area}, nil
}

// Area returns the standard spelling of an area's name.
func Area(name string) (string, error) {
	// No address could be in such an area, so a search for it would stay silent for ever.
	if strings.Contains(name, ",") {
		return "", errors.New("an area's name can't have a comma")
	}
	parts := words(name)
	if len(parts) == 0 {
		return "", errors.New("the area has no name")
	}
	return strings.Join(parts, " "), nil
}

var apostrophes = strings.NewReplacer("'", "", "’", "")

func words(text string) []string {
	parts := strings.FieldsFunc(apostrophes.Replace(strings.ToLower(text)), isSeparator)
	for i, word := range parts {
		if short, ok := shortForms[word]; ok {
			parts[i] = short
		}
	}
	return parts
}

func isSeparator(r rune) bool {
	return !unicode.In(r, unicode.Letter, unicode.Number, unicode.Mark)
}

// flatFirst turns "14 elm st flat 2" into "flat 2 14 elm st". It leaves "14 flat rd" alone. A flat
// can take more than two words, as "flat 2 1" and "flat 3 flat 2" do.
func flatFirst(street []string) []string {
	start := len(street)
	for i, word := range slices.Backward(street) {
		if word == "flat" && i+1 < start {
			start = i
		} else if !isFlatNumber(word) {
			break
		}
	}
	return slices.Concat(street[start:], street[:start])
}

func isFlatNumber(word string) bool {
	return utf8.RuneCountInString(word) == 1 || strings.ContainsFunc(word, unicode.IsDigit)
}
