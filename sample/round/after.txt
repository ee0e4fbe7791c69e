Entries: 6
Contradicted evidence: 5 (5 in the old grouping, which breaks 1 mark)

== Groups to review: 0 ==

== Close calls: 0 ==

== Settled groups: 2 ==

  [B1, B2]
  [B5, B6]

== Old mergers: 3 ==

Kept: [B1, B2]
  no weak links

Split: [B3] [B4]
  B3  B4  score 85  cut: marked as different people

Kept: [B5, B6]
  B5  B6  score 80  kept: confirmed as one person

== Entries in a group of their own: 2 ==

  B3  -  Berg  F  2019-03-04  Northam  Eva Lind  Olof Berg
  B4  -  Berg  F  2019-03-04  Northam  Eva Lind  Olof Berg
