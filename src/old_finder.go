// The Go side of old_finder.stet. stet adds its types and a main function to this package.
package main

import (
	"context"

	"duplicates/oldfinder"
)

func prepare(entries []Entry) []oldfinder.Record {
	converted := make([]oldfinder.Entry, len(entries))
	for i, e := range entries {
		converted[i] = oldfinder.Entry{
			GivenName:  e.GivenName,
			FamilyName: e.FamilyName,
			Sex:        e.Sex,
			BirthDate:  e.BirthDate,
			Birthplace: e.Birthplace,
			Mother:     e.Mother,
			Father:     e.Father,
		}
	}
	return oldfinder.Prepare(converted)
}

func Find(_ context.Context, entries []Entry) OldAnswer {
	links := oldfinder.Links(prepare(entries))
	pairs := make([]Pair, len(links))
	for i, link := range links {
		pairs[i] = Pair{First: link.First, Second: link.Second, Score: link.Score}
	}
	return OldAnswer{Links: pairs, Labels: oldfinder.Join(len(entries), links)}
}

func ScoreAll(_ context.Context, entries []Entry) []Pair {
	records := prepare(entries)
	pairs := make([]Pair, 0, len(records)*(len(records)-1)/2)
	for second := range records {
		for first := range second {
			score := oldfinder.Score(&records[first], &records[second])
			pairs = append(pairs, Pair{First: first, Second: second, Score: score})
		}
	}
	return pairs
}
