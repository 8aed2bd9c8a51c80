== transfer-form: classic (control) or guided (trial)
A setting takes effect at the first launch after it's downloaded.

Originally  Assigned  Clean  Mixed  Unexposed
classic            2      1      1          0
guided             3      1      1          1
Total              5      2      2          1

Mixed: 2 saw both designs, and 0 saw only the other one.
Unexposed: 1 had downloaded a setting.
Reassigned: 1, counted under their original design.

Actions: transfer_sent
Originally  Group      Before assignment  Before either  Under classic  Under guided
classic     clean                      0              1              1             0
classic     mixed                      0              0              0             0
classic     unexposed                  0              0              0             0
guided      clean                      0              0              0             1
guided      mixed                      0              0              1             1
guided      unexposed                  0              1              0             0

Mixed customers: 2
  bob: originally guided, mixed, saw both designs
    2027-01-04T09:01:00Z saw classic: phone downloaded guided at 2027-01-04T09:00:02Z, but hadn't been launched since
    2027-01-05T09:01:00Z saw guided: phone caught up with the assignment, using its download of 2027-01-04T09:00:02Z
  cy: originally classic, mixed, saw both designs
    2027-01-05T11:01:00Z saw guided: was assigned guided at 2027-01-05T08:00:00Z, and phone used its download of 2027-01-05T10:00:00Z
    2027-01-05T20:01:00Z saw classic: was assigned guided at 2027-01-05T08:00:00Z, but tablet still used its download of 2027-01-04T10:00:00Z

Acted before seeing either design: 2
  dee: originally guided, unexposed, downloaded a setting but saw neither design
    2027-01-04T13:05:00Z transfer_sent
  eli: originally classic, clean, saw only classic
    2027-01-04T14:00:00Z transfer_sent
    2027-01-04T15:00:00Z first saw classic

Saw a design but were never assigned, so are in no total: 0
