date,east,north,kg_per_ha
2027-01-02,181050,9788950,800
2027-01-02,182050,9788250,740
2027-01-02,180650,9785750,360
2027-01-02,181650,9786350,1390
2027-01-02,183050,9785950,490
2027-01-02,184050,9786950,750
2027-01-02,185050,9786150,1300
2027-01-02,186250,9785950,920
2027-01-02,186050,9788750,220
