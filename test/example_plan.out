Plan to 2027-03-31
From        To          Days  Left  Area
2027-01-07  2027-01-31    25    10  Dry Wells
2027-02-01  2027-03-21    49     0  North Plain
2027-03-22  2027-03-31    10     -  (short)
The herd is fed for 74 of 84 days.
The plan counts on hidden ground for 10 days.
About 83% of the herd could be fed throughout.
The plan leaves out 1 unknown area.
