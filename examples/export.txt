Export of channel 7
Cell: 2" pouch, 25 °C
Step	Run Time (h)	Ewe/V	I/mA
1	0	3	500
1	0.07	4	500
2	0.14	4	0
3	0.27	3.5	-250
3	0.28	3	-250
