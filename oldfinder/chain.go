// Package oldfinder is the old duplicate finder. It scores pairs of birth entries, and joins every
// chain of similar ones.
package oldfinder

// Threshold is the lowest score that links two entries.
const Threshold = 65

// A Link joins two similar records, by their positions. First is less than Second.
type Link struct{ First, Second, Score int }

type key struct{ fields, first, second string }

// keys lists what a record has to share with another for the two to be scored at all.
func (r *Record) keys() []key {
	var keys []key
	add := func(fields string, first, second []rune) {
		if len(first) > 0 && len(second) > 0 {
			keys = append(keys, key{fields, string(first), string(second)})
		}
	}
	add("date", r.birthDate, r.birthDate)
	add("given name, family name", r.givenName, r.familyName)
	add("given name, mother", r.givenName, r.mother)
	add("family name, mother", r.familyName, r.mother)
	return keys
}

// Links returns each pair that shares a key and scores at least Threshold, once.
func Links(records []Record) []Link {
	var links []Link
	earlier := map[key][]int{}
	lastScoredWith := make([]int, len(records))
	for second := range records {
		for _, k := range records[second].keys() {
			for _, first := range earlier[k] {
				if lastScoredWith[first] == second {
					continue
				}
				lastScoredWith[first] = second
				if score := Score(&records[first], &records[second]); score >= Threshold {
					links = append(links, Link{first, second, score})
				}
			}
			earlier[k] = append(earlier[k], second)
		}
	}
	return links
}

// Join returns, for each of count entries, the first entry that a chain of links joins it to.
func Join(count int, links []Link) []int {
	parents := make([]int, count)
	for i := range parents {
		parents[i] = i
	}
	root := func(i int) int {
		for parents[i] != i {
			parents[i] = parents[parents[i]]
			i = parents[i]
		}
		return i
	}
	for _, link := range links {
		a, b := root(link.First), root(link.Second)
		parents[max(a, b)] = min(a, b)
	}
	for i := range parents {
		parents[i] = root(i)
	}
	return parents
}
