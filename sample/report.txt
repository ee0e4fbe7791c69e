Entries: 12
Contradicted evidence: 15 (40 in the old grouping, which breaks 1 mark)

== Groups to review: 4 ==

Group 1
  B01  Anna  Berg   F  2019-03-04  Northam  Eva Lind  Olof Berg
  B03  Anna  Bergh  F  2019-03-04  Northam  Eva Lind  Olof Berg

Group 2
  B04  Tomas   Novak  M  2020-07-15  Easton  Irena Kral  Pavel Novak
  B06  Thomas  Novak  M  2020-07-15  Easton  Irena Kral  -

Group 3
  B07  Jan  Okafor  M  2021-11-02  Westby  Ada Eze  Chidi Okafor
  B09  J.   Okafor  M  2021-11-02  Westby  Ada Eze  Chidi Okafor

Group 4
  B10  Mei  Tanaka  F  2018-05-09  Southey  Yui Sato  Ken Tanaka
  B11  MEI  Tanaka  F  2018-09-05  Southey  Yui Sato  Ken Tanaka

== Close calls: 0 ==

== Settled groups: 0 ==

== Old mergers: 4 ==

Split: [B01, B03] [B02]
  B02  B03  score 72  cut: not alike enough
  B01  B02  score 75  cut: not alike enough

Split: [B04, B06] [B05]
  B04  B05  score 75  cut: not alike enough
  B05  B06  score 78  cut: not alike enough

Split: [B07, B09] [B08]
  B08  B09  score 90  cut: outweighed by other scores or a mark
  B07  B08  score 95  cut: marked as different people

Kept: [B10, B11]
  no weak links

== Entries in a group of their own: 4 ==

  B02  Clara  Berg    F  2019-03-04  Northam  Eva Lind     Olof Berg
  B05  Tomas  Novak   M  2020-07-15  Easton   Hana Sykora  Milan Novak
  B08  Jon    Okafor  M  2021-11-02  Westby   Ada Eze      Chidi Okafor
  B12  Luis   Ortega  M  2022-01-30  Northam  Rosa Vidal   Hugo Ortega
