// The Go side of addresses.stet. stet adds its types and a main function to this package.
package main

import "homes/older/address"

func HomeOf(text string) (Home, error) {
	home, err := address.Parse(text)
	return Home{Key: home.Street + ", " + home.Area, Area: home.Area}, err
}

func Area(name string) (string, error) {
	return address.Area(name)
}
