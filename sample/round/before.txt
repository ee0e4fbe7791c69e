Entries: 6
Contradicted evidence: 0 (5 in the old grouping)

== Groups to review: 1 ==

Group 1
  B1  Ivan  Petrov  M  2020-12-27  Westby  Ada Kral  Luis Petrov
  B2  Ivan  Petrow  M  2020-12-27  Westby  Ada Kral  Luis Petrov

== Close calls: 2 ==

Close call 1: score 85
  B3  -  Berg  F  2019-03-04  Northam  Eva Lind  Olof Berg
  B4  -  Berg  F  2019-03-04  Northam  Eva Lind  Olof Berg

Close call 2: score 80
  B5  Ella  Moss  F  2019-01-24  Northam           Rosa Vidal  Anton Moss
  B6  Ella  Moss  F  2019-01-24  General Hospital  Rosa Moss   Anton Moss

== Settled groups: 0 ==

== Old mergers: 3 ==

Kept: [B1, B2]
  no weak links

Split: [B3] [B4]
  B3  B4  score 85  cut: not alike enough

Split: [B5] [B6]
  B5  B6  score 80  cut: not alike enough

== Entries in a group of their own: 4 ==

  B3  -     Berg  F  2019-03-04  Northam           Eva Lind    Olof Berg
  B4  -     Berg  F  2019-03-04  Northam           Eva Lind    Olof Berg
  B5  Ella  Moss  F  2019-01-24  Northam           Rosa Vidal  Anton Moss
  B6  Ella  Moss  F  2019-01-24  General Hospital  Rosa Moss   Anton Moss
