package oldfinder

import (
	"slices"
	"strings"
	"unicode"
)

// An Entry is a birth as it was written in the register.
type Entry struct {
	GivenName, FamilyName, Sex, BirthDate, Birthplace, Mother, Father string
}

// A Record is an Entry that is ready to compare, without case, punctuation or extra spaces.
type Record struct {
	givenName, familyName, sex, birthDate, birthplace, mother, father []rune
	swappedDate                                                       []rune
}

// Prepare returns a Record for each entry.
func Prepare(entries []Entry) []Record {
	records := make([]Record, len(entries))
	for i, e := range entries {
		records[i] = Record{
			givenName:  plain(e.GivenName),
			familyName: plain(e.FamilyName),
			sex:        plain(e.Sex),
			birthDate:  plain(e.BirthDate),
			birthplace: plain(e.Birthplace),
			mother:     plain(e.Mother),
			father:     plain(e.Father),
		}
		if date := words(e.BirthDate); len(date) == 3 {
			records[i].swappedDate = []rune(date[0] + " " + date[2] + " " + date[1])
		}
	}
	return records
}

func words(text string) []string {
	return strings.FieldsFunc(strings.ToLower(text), func(r rune) bool {
		return !unicode.In(r, unicode.Letter, unicode.Number, unicode.Mark)
	})
}

func plain(text string) []rune { return []rune(strings.Join(words(text), " ")) }

// How many fifths of a field's points a pair earns.
const (
	same        = 5
	slip        = 4
	blankDetail = 4
	shortened   = 3
	blankMain   = 2 // a name or the date
	different   = 0
)

// Score says how alike two records are, from 0 to 100.
func Score(a, b *Record) int {
	date := compare(a.birthDate, b.birthDate, blankMain)
	if date == different && slices.Equal(a.birthDate, b.swappedDate) {
		date = slip
	}
	return (25*compare(a.givenName, b.givenName, blankMain) +
		15*compare(a.familyName, b.familyName, blankMain) +
		20*date +
		10*compare(a.sex, b.sex, blankDetail) +
		5*compare(a.birthplace, b.birthplace, blankDetail) +
		15*compare(a.mother, b.mother, blankDetail) +
		10*compare(a.father, b.father, blankDetail)) / same
}

func compare(short, long []rune, blank int) int {
	if len(short) > len(long) {
		short, long = long, short
	}
	if len(short) == 0 {
		return blank
	}
	shared := 0
	for shared < len(short) && short[shared] == long[shared] {
		shared++
	}
	switch {
	case shared == len(long):
		return same
	case len(long) >= 3 && isOneSlip(short[shared:], long[shared:]):
		return slip
	case shared == len(short) && (shared == 1 || long[shared] == ' '):
		return shortened // an initial, or the first words
	}
	return different
}

// isOneSlip reports whether the first letter was dropped, replaced or swapped with the second.
func isOneSlip(short, long []rune) bool {
	if len(short) != len(long) {
		return slices.Equal(short, long[1:])
	}
	return slices.Equal(short[1:], long[1:]) ||
		short[0] == long[1] && short[1] == long[0] && slices.Equal(short[2:], long[2:])
}
