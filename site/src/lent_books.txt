1: icy_water empty_corridor dark_prayer no_romance missing_tonic ash => bittern ice_key revenge
2: icy_water empty_corridor dark_prayer no_romance missing_tonic clean_carpet => teal ice_key fear
3: icy_water empty_corridor dark_prayer no_romance steady_pulses lantern => coot ice_key revenge
4: icy_water empty_corridor dark_prayer no_romance steady_pulses empty_grounds silent_night => plover ice_key revenge
5: icy_water empty_corridor dark_prayer no_romance steady_pulses empty_grounds creaking_hinge ash => snipe ice_key revenge
6: icy_water empty_corridor dark_prayer no_romance steady_pulses empty_grounds creaking_hinge clean_carpet => teal ice_key money
7: icy_water empty_corridor dark_prayer love_letter => teal ice_key love
8: icy_water empty_corridor dark_prayer heron_slips => heron ice_key revenge
9: icy_water empty_corridor no_grudges missing_tonic ash turned_portrait barking_dog => snipe ice_key fear
10: icy_water empty_corridor no_grudges missing_tonic ash turned_portrait silent_dog => bittern ice_key fear
11: icy_water empty_corridor no_grudges missing_tonic ash staring_portrait no_romance => bittern ice_key money
12: icy_water empty_corridor no_grudges missing_tonic ash staring_portrait love_letter => bittern ice_key love
13: icy_water empty_corridor no_grudges missing_tonic clean_carpet no_romance lantern => coot ice_key fear
14: icy_water empty_corridor no_grudges missing_tonic clean_carpet no_romance empty_grounds => plover ice_key fear
15: icy_water empty_corridor no_grudges missing_tonic clean_carpet heron_slips => heron ice_key fear
16: icy_water empty_corridor no_grudges steady_pulses no_romance barking_dog ash => snipe ice_key money
17: icy_water empty_corridor no_grudges steady_pulses no_romance barking_dog clean_carpet => heron ice_key love
18: icy_water empty_corridor no_grudges steady_pulses no_romance silent_dog lantern => coot ice_key money
19: icy_water empty_corridor no_grudges steady_pulses no_romance silent_dog empty_grounds => plover ice_key money
20: icy_water empty_corridor no_grudges steady_pulses love_letter lantern => coot ice_key love
21: icy_water empty_corridor no_grudges steady_pulses love_letter empty_grounds silent_night => plover ice_key love
22: icy_water empty_corridor no_grudges steady_pulses love_letter empty_grounds creaking_hinge => snipe ice_key love
23: icy_water empty_corridor no_grudges steady_pulses heron_slips => heron ice_key money
24: icy_water empty_corridor teal_slips => teal ice_key revenge
25: icy_water glint_of_glass dark_prayer missing_tonic ash => bittern ice_double revenge
26: icy_water glint_of_glass dark_prayer missing_tonic clean_carpet => teal ice_double fear
27: icy_water glint_of_glass dark_prayer steady_pulses no_romance lantern => coot ice_double revenge
28: icy_water glint_of_glass dark_prayer steady_pulses no_romance empty_grounds => teal ice_double money
29: icy_water glint_of_glass dark_prayer steady_pulses love_letter => teal ice_double love
30: icy_water glint_of_glass no_grudges lantern no_romance missing_tonic => coot ice_double fear
31: icy_water glint_of_glass no_grudges lantern no_romance steady_pulses => coot ice_double money
32: icy_water glint_of_glass no_grudges lantern love_letter => coot ice_double love
33: icy_water glint_of_glass no_grudges empty_grounds no_romance asking_price => bittern ice_double money
34: icy_water glint_of_glass no_grudges empty_grounds no_romance blank_blotter => bittern ice_double fear
35: icy_water glint_of_glass no_grudges empty_grounds love_letter => bittern ice_double love
36: icy_water glint_of_glass teal_slips => teal ice_double revenge
37: icy_water bare_face no_romance silent_night dark_prayer => snipe ice_double revenge
38: icy_water bare_face no_romance silent_night no_grudges missing_tonic => snipe ice_double fear
39: icy_water bare_face no_romance silent_night no_grudges steady_pulses ash => snipe ice_double money
40: icy_water bare_face no_romance silent_night no_grudges steady_pulses clean_carpet => heron ice_double love
41: icy_water bare_face no_romance plover_slips dark_prayer => plover ice_double revenge
42: icy_water bare_face no_romance plover_slips no_grudges missing_tonic => plover ice_double fear
43: icy_water bare_face no_romance plover_slips no_grudges steady_pulses => plover ice_double money
44: icy_water bare_face love_letter silent_night => snipe ice_double love
45: icy_water bare_face love_letter plover_slips => plover ice_double love
46: icy_water bare_face heron_slips dark_prayer => heron ice_double revenge
47: icy_water bare_face heron_slips no_grudges missing_tonic => heron ice_double fear
48: icy_water bare_face heron_slips no_grudges steady_pulses => heron ice_double money
49: salt_water dry_boots glint_of_glass dark_prayer missing_tonic ash => bittern aquarium revenge
50: salt_water dry_boots glint_of_glass dark_prayer missing_tonic clean_carpet => teal aquarium fear
51: salt_water dry_boots glint_of_glass dark_prayer steady_pulses no_romance lantern => coot aquarium revenge
52: salt_water dry_boots glint_of_glass dark_prayer steady_pulses no_romance empty_grounds => teal aquarium money
53: salt_water dry_boots glint_of_glass dark_prayer steady_pulses love_letter => teal aquarium love
54: salt_water dry_boots glint_of_glass no_grudges lantern no_romance missing_tonic => coot aquarium fear
55: salt_water dry_boots glint_of_glass no_grudges lantern no_romance steady_pulses => coot aquarium money
56: salt_water dry_boots glint_of_glass no_grudges lantern love_letter => coot aquarium love
57: salt_water dry_boots glint_of_glass no_grudges empty_grounds no_romance asking_price => bittern aquarium money
58: salt_water dry_boots glint_of_glass no_grudges empty_grounds no_romance blank_blotter => bittern aquarium fear
59: salt_water dry_boots glint_of_glass no_grudges empty_grounds love_letter => bittern aquarium love
60: salt_water dry_boots glint_of_glass teal_slips => teal aquarium revenge
61: salt_water dry_boots bare_face no_romance silent_night dark_prayer => snipe aquarium revenge
62: salt_water dry_boots bare_face no_romance silent_night no_grudges missing_tonic => snipe aquarium fear
63: salt_water dry_boots bare_face no_romance silent_night no_grudges steady_pulses full_larder => snipe aquarium money
64: salt_water dry_boots bare_face no_romance silent_night no_grudges steady_pulses missing_sardines => heron aquarium love
65: salt_water dry_boots bare_face no_romance plover_slips dark_prayer => plover aquarium revenge
66: salt_water dry_boots bare_face no_romance plover_slips no_grudges missing_tonic => plover aquarium fear
67: salt_water dry_boots bare_face no_romance plover_slips no_grudges steady_pulses => plover aquarium money
68: salt_water dry_boots bare_face love_letter silent_night => snipe aquarium love
69: salt_water dry_boots bare_face love_letter plover_slips => plover aquarium love
70: salt_water dry_boots bare_face heron_slips dark_prayer => heron aquarium revenge
71: salt_water dry_boots bare_face heron_slips no_grudges missing_tonic => heron aquarium fear
72: salt_water dry_boots bare_face heron_slips no_grudges steady_pulses => heron aquarium money
73: salt_water wet_galoshes missing_tonic turned_portrait no_romance silent_night => plover diving_suit fear
74: salt_water wet_galoshes missing_tonic turned_portrait no_romance creaking_hinge => bittern diving_suit fear
75: salt_water wet_galoshes missing_tonic turned_portrait heron_slips => heron diving_suit fear
76: salt_water wet_galoshes missing_tonic staring_portrait no_romance dark_prayer => bittern diving_suit revenge
77: salt_water wet_galoshes missing_tonic staring_portrait no_romance no_grudges => bittern diving_suit money
78: salt_water wet_galoshes missing_tonic staring_portrait love_letter => bittern diving_suit love
79: salt_water wet_galoshes steady_pulses no_romance dark_prayer => plover diving_suit revenge
80: salt_water wet_galoshes steady_pulses no_romance no_grudges silent_night => plover diving_suit money
81: salt_water wet_galoshes steady_pulses no_romance no_grudges creaking_hinge => heron diving_suit love
82: salt_water wet_galoshes steady_pulses love_letter => plover diving_suit love
83: salt_water wet_galoshes steady_pulses heron_slips dark_prayer => heron diving_suit revenge
84: salt_water wet_galoshes steady_pulses heron_slips no_grudges => heron diving_suit money
85: salt_water wet_brogues dark_prayer no_romance missing_tonic => teal diving_suit fear
86: salt_water wet_brogues dark_prayer no_romance steady_pulses ash => snipe diving_suit revenge
87: salt_water wet_brogues dark_prayer no_romance steady_pulses clean_carpet asking_price => teal diving_suit money
88: salt_water wet_brogues dark_prayer no_romance steady_pulses clean_carpet blank_blotter => coot diving_suit revenge
89: salt_water wet_brogues dark_prayer love_letter => teal diving_suit love
90: salt_water wet_brogues no_grudges ash no_romance missing_tonic => snipe diving_suit fear
91: salt_water wet_brogues no_grudges ash no_romance steady_pulses => snipe diving_suit money
92: salt_water wet_brogues no_grudges ash love_letter => snipe diving_suit love
93: salt_water wet_brogues no_grudges clean_carpet no_romance missing_tonic => coot diving_suit fear
94: salt_water wet_brogues no_grudges clean_carpet no_romance steady_pulses => coot diving_suit money
95: salt_water wet_brogues no_grudges clean_carpet love_letter => coot diving_suit love
96: salt_water wet_brogues teal_slips => teal diving_suit revenge
97: muddy_water silent_night wet_galoshes missing_tonic no_romance dark_prayer => bittern otter revenge
98: muddy_water silent_night wet_galoshes missing_tonic no_romance no_grudges asking_price => bittern otter money
99: muddy_water silent_night wet_galoshes missing_tonic no_romance no_grudges blank_blotter barking_dog => bittern otter fear
100: muddy_water silent_night wet_galoshes missing_tonic no_romance no_grudges blank_blotter silent_dog => plover fishing_rod fear
101: muddy_water silent_night wet_galoshes missing_tonic love_letter => bittern otter love
102: muddy_water silent_night wet_galoshes missing_tonic heron_slips => heron otter fear
103: muddy_water silent_night wet_galoshes steady_pulses no_romance dark_prayer => plover fishing_rod revenge
104: muddy_water silent_night wet_galoshes steady_pulses no_romance no_grudges asking_price => plover fishing_rod money
105: muddy_water silent_night wet_galoshes steady_pulses no_romance no_grudges blank_blotter => heron otter love
106: muddy_water silent_night wet_galoshes steady_pulses love_letter => plover fishing_rod love
107: muddy_water silent_night wet_galoshes steady_pulses heron_slips dark_prayer => heron otter revenge
108: muddy_water silent_night wet_galoshes steady_pulses heron_slips no_grudges => heron otter money
109: muddy_water silent_night wet_brogues dark_prayer no_romance missing_tonic => teal otter fear
110: muddy_water silent_night wet_brogues dark_prayer no_romance steady_pulses full_larder => snipe otter revenge
111: muddy_water silent_night wet_brogues dark_prayer no_romance steady_pulses missing_sardines asking_price => teal otter money
112: muddy_water silent_night wet_brogues dark_prayer no_romance steady_pulses missing_sardines blank_blotter => coot otter revenge
113: muddy_water silent_night wet_brogues dark_prayer love_letter => teal otter love
114: muddy_water silent_night wet_brogues no_grudges full_larder no_romance missing_tonic => snipe otter fear
115: muddy_water silent_night wet_brogues no_grudges full_larder no_romance steady_pulses => snipe otter money
116: muddy_water silent_night wet_brogues no_grudges full_larder love_letter => snipe otter love
117: muddy_water silent_night wet_brogues no_grudges missing_sardines no_romance missing_tonic => coot otter fear
118: muddy_water silent_night wet_brogues no_grudges missing_sardines no_romance steady_pulses => coot otter money
119: muddy_water silent_night wet_brogues no_grudges missing_sardines love_letter => coot otter love
120: muddy_water silent_night wet_brogues teal_slips => teal otter revenge
121: muddy_water creaking_hinge dark_prayer no_romance missing_tonic wet_galoshes => bittern fishing_rod revenge
122: muddy_water creaking_hinge dark_prayer no_romance missing_tonic wet_brogues => teal fishing_rod fear
123: muddy_water creaking_hinge dark_prayer no_romance steady_pulses full_larder => snipe fishing_rod revenge
124: muddy_water creaking_hinge dark_prayer no_romance steady_pulses missing_sardines asking_price => teal fishing_rod money
125: muddy_water creaking_hinge dark_prayer no_romance steady_pulses missing_sardines blank_blotter => coot fishing_rod revenge
126: muddy_water creaking_hinge dark_prayer love_letter => teal fishing_rod love
127: muddy_water creaking_hinge dark_prayer heron_slips => heron fishing_rod revenge
128: muddy_water creaking_hinge no_grudges missing_tonic no_romance wet_galoshes asking_price => bittern fishing_rod money
129: muddy_water creaking_hinge no_grudges missing_tonic no_romance wet_galoshes blank_blotter => bittern fishing_rod fear
130: muddy_water creaking_hinge no_grudges missing_tonic no_romance wet_brogues full_larder => snipe fishing_rod fear
131: muddy_water creaking_hinge no_grudges missing_tonic no_romance wet_brogues missing_sardines => coot fishing_rod fear
132: muddy_water creaking_hinge no_grudges missing_tonic love_letter => bittern fishing_rod love
133: muddy_water creaking_hinge no_grudges missing_tonic heron_slips => heron fishing_rod fear
134: muddy_water creaking_hinge no_grudges steady_pulses no_romance full_larder => snipe fishing_rod money
135: muddy_water creaking_hinge no_grudges steady_pulses no_romance missing_sardines wet_galoshes => heron fishing_rod love
136: muddy_water creaking_hinge no_grudges steady_pulses no_romance missing_sardines wet_brogues => coot fishing_rod money
137: muddy_water creaking_hinge no_grudges steady_pulses love_letter full_larder => snipe fishing_rod love
138: muddy_water creaking_hinge no_grudges steady_pulses love_letter missing_sardines => coot fishing_rod love
139: muddy_water creaking_hinge no_grudges steady_pulses heron_slips => heron fishing_rod money
140: muddy_water creaking_hinge teal_slips => teal fishing_rod revenge
141: muddy_water plover_slips no_romance dark_prayer => plover otter revenge
142: muddy_water plover_slips no_romance no_grudges missing_tonic => plover otter fear
143: muddy_water plover_slips no_romance no_grudges steady_pulses => plover otter money
144: muddy_water plover_slips love_letter => plover otter love
