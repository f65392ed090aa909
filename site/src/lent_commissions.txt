1/1: icy_water empty_corridor missing_tonic ash turned_portrait barking_dog => snipe ice_key fear
1/2: icy_water empty_corridor missing_tonic ash turned_portrait silent_dog => bittern ice_key fear
1/3: icy_water empty_corridor missing_tonic ash staring_portrait no_romance dark_prayer => bittern ice_key revenge
1/4: icy_water empty_corridor missing_tonic ash staring_portrait no_romance no_grudges => bittern ice_key money
1/5: icy_water empty_corridor missing_tonic ash staring_portrait love_letter => bittern ice_key love
1/6: icy_water empty_corridor missing_tonic clean_carpet no_romance lantern => coot ice_key fear
1/7: icy_water empty_corridor missing_tonic clean_carpet no_romance empty_grounds => plover ice_key fear
1/8: icy_water empty_corridor missing_tonic clean_carpet heron_slips => heron ice_key fear
1/9: icy_water empty_corridor steady_pulses barking_dog no_romance dark_prayer => snipe ice_key revenge
1/10: icy_water empty_corridor steady_pulses barking_dog no_romance no_grudges ash => snipe ice_key money
1/11: icy_water empty_corridor steady_pulses barking_dog no_romance no_grudges clean_carpet => heron ice_key love
1/12: icy_water empty_corridor steady_pulses barking_dog love_letter => snipe ice_key love
1/13: icy_water empty_corridor steady_pulses barking_dog heron_slips dark_prayer => heron ice_key revenge
1/14: icy_water empty_corridor steady_pulses barking_dog heron_slips no_grudges => heron ice_key money
1/15: icy_water empty_corridor steady_pulses silent_dog lantern no_romance dark_prayer => coot ice_key revenge
1/16: icy_water empty_corridor steady_pulses silent_dog lantern no_romance no_grudges => coot ice_key money
1/17: icy_water empty_corridor steady_pulses silent_dog lantern love_letter => coot ice_key love
1/18: icy_water empty_corridor steady_pulses silent_dog empty_grounds no_romance dark_prayer => plover ice_key revenge
1/19: icy_water empty_corridor steady_pulses silent_dog empty_grounds no_romance no_grudges => plover ice_key money
1/20: icy_water empty_corridor steady_pulses silent_dog empty_grounds love_letter => plover ice_key love
1/21: icy_water glint_of_glass lantern no_romance dark_prayer => coot ice_double revenge
1/22: icy_water glint_of_glass lantern no_romance no_grudges missing_tonic => coot ice_double fear
1/23: icy_water glint_of_glass lantern no_romance no_grudges steady_pulses => coot ice_double money
1/24: icy_water glint_of_glass lantern love_letter => coot ice_double love
1/25: icy_water glint_of_glass empty_grounds no_romance dark_prayer => bittern ice_double revenge
1/26: icy_water glint_of_glass empty_grounds no_romance no_grudges asking_price => bittern ice_double money
1/27: icy_water glint_of_glass empty_grounds no_romance no_grudges blank_blotter => bittern ice_double fear
1/28: icy_water glint_of_glass empty_grounds love_letter => bittern ice_double love
1/29: icy_water bare_face no_romance silent_night dark_prayer => snipe ice_double revenge
1/30: icy_water bare_face no_romance silent_night no_grudges missing_tonic => snipe ice_double fear
1/31: icy_water bare_face no_romance silent_night no_grudges steady_pulses ash => snipe ice_double money
1/32: icy_water bare_face no_romance silent_night no_grudges steady_pulses clean_carpet => heron ice_double love
1/33: icy_water bare_face no_romance plover_slips dark_prayer => plover ice_double revenge
1/34: icy_water bare_face no_romance plover_slips no_grudges missing_tonic => plover ice_double fear
1/35: icy_water bare_face no_romance plover_slips no_grudges steady_pulses => plover ice_double money
1/36: icy_water bare_face love_letter silent_night => snipe ice_double love
1/37: icy_water bare_face love_letter plover_slips => plover ice_double love
1/38: icy_water bare_face heron_slips dark_prayer => heron ice_double revenge
1/39: icy_water bare_face heron_slips no_grudges missing_tonic => heron ice_double fear
1/40: icy_water bare_face heron_slips no_grudges steady_pulses => heron ice_double money
1/41: salt_water dry_boots missing_tonic ash turned_portrait full_larder => snipe aquarium fear
1/42: salt_water dry_boots missing_tonic ash turned_portrait missing_sardines => bittern aquarium fear
1/43: salt_water dry_boots missing_tonic ash staring_portrait no_romance dark_prayer => bittern aquarium revenge
1/44: salt_water dry_boots missing_tonic ash staring_portrait no_romance no_grudges => bittern aquarium money
1/45: salt_water dry_boots missing_tonic ash staring_portrait love_letter => bittern aquarium love
1/46: salt_water dry_boots missing_tonic clean_carpet no_romance lantern => coot aquarium fear
1/47: salt_water dry_boots missing_tonic clean_carpet no_romance empty_grounds => plover aquarium fear
1/48: salt_water dry_boots missing_tonic clean_carpet heron_slips => heron aquarium fear
1/49: salt_water dry_boots steady_pulses barking_dog no_romance dark_prayer => snipe aquarium revenge
1/50: salt_water dry_boots steady_pulses barking_dog no_romance no_grudges full_larder => snipe aquarium money
1/51: salt_water dry_boots steady_pulses barking_dog no_romance no_grudges missing_sardines => heron aquarium love
1/52: salt_water dry_boots steady_pulses barking_dog love_letter => snipe aquarium love
1/53: salt_water dry_boots steady_pulses barking_dog heron_slips dark_prayer => heron aquarium revenge
1/54: salt_water dry_boots steady_pulses barking_dog heron_slips no_grudges => heron aquarium money
1/55: salt_water dry_boots steady_pulses silent_dog lantern no_romance dark_prayer => coot aquarium revenge
1/56: salt_water dry_boots steady_pulses silent_dog lantern no_romance no_grudges => coot aquarium money
1/57: salt_water dry_boots steady_pulses silent_dog lantern love_letter => coot aquarium love
1/58: salt_water dry_boots steady_pulses silent_dog empty_grounds no_romance dark_prayer => plover aquarium revenge
1/59: salt_water dry_boots steady_pulses silent_dog empty_grounds no_romance no_grudges => plover aquarium money
1/60: salt_water dry_boots steady_pulses silent_dog empty_grounds love_letter => plover aquarium love
1/61: salt_water wet_galoshes missing_tonic turned_portrait no_romance silent_night => plover diving_suit fear
1/62: salt_water wet_galoshes missing_tonic turned_portrait no_romance creaking_hinge => bittern diving_suit fear
1/63: salt_water wet_galoshes missing_tonic turned_portrait heron_slips => heron diving_suit fear
1/64: salt_water wet_galoshes missing_tonic staring_portrait no_romance dark_prayer => bittern diving_suit revenge
1/65: salt_water wet_galoshes missing_tonic staring_portrait no_romance no_grudges => bittern diving_suit money
1/66: salt_water wet_galoshes missing_tonic staring_portrait love_letter => bittern diving_suit love
1/67: salt_water wet_galoshes steady_pulses no_romance dark_prayer => plover diving_suit revenge
1/68: salt_water wet_galoshes steady_pulses no_romance no_grudges silent_night => plover diving_suit money
1/69: salt_water wet_galoshes steady_pulses no_romance no_grudges creaking_hinge => heron diving_suit love
1/70: salt_water wet_galoshes steady_pulses love_letter => plover diving_suit love
1/71: salt_water wet_galoshes steady_pulses heron_slips dark_prayer => heron diving_suit revenge
1/72: salt_water wet_galoshes steady_pulses heron_slips no_grudges => heron diving_suit money
1/73: salt_water wet_brogues ash no_romance dark_prayer => snipe diving_suit revenge
1/74: salt_water wet_brogues ash no_romance no_grudges missing_tonic => snipe diving_suit fear
1/75: salt_water wet_brogues ash no_romance no_grudges steady_pulses => snipe diving_suit money
1/76: salt_water wet_brogues ash love_letter => snipe diving_suit love
1/77: salt_water wet_brogues clean_carpet no_romance dark_prayer => coot diving_suit revenge
1/78: salt_water wet_brogues clean_carpet no_romance no_grudges missing_tonic => coot diving_suit fear
1/79: salt_water wet_brogues clean_carpet no_romance no_grudges steady_pulses => coot diving_suit money
1/80: salt_water wet_brogues clean_carpet love_letter => coot diving_suit love
1/81: muddy_water missing_tonic no_romance wet_galoshes dark_prayer => bittern fishing_rod revenge
1/82: muddy_water missing_tonic no_romance wet_galoshes no_grudges silent_night => plover fishing_rod fear
1/83: muddy_water missing_tonic no_romance wet_galoshes no_grudges creaking_hinge asking_price => bittern fishing_rod money
1/84: muddy_water missing_tonic no_romance wet_galoshes no_grudges creaking_hinge blank_blotter => bittern fishing_rod fear
1/85: muddy_water missing_tonic no_romance wet_brogues full_larder => snipe fishing_rod fear
1/86: muddy_water missing_tonic no_romance wet_brogues missing_sardines => coot fishing_rod fear
1/87: muddy_water missing_tonic love_letter => bittern fishing_rod love
1/88: muddy_water missing_tonic heron_slips => heron fishing_rod fear
1/89: muddy_water steady_pulses wet_galoshes no_romance dark_prayer => plover fishing_rod revenge
1/90: muddy_water steady_pulses wet_galoshes no_romance no_grudges silent_night => plover fishing_rod money
1/91: muddy_water steady_pulses wet_galoshes no_romance no_grudges creaking_hinge => heron fishing_rod love
1/92: muddy_water steady_pulses wet_galoshes love_letter => plover fishing_rod love
1/93: muddy_water steady_pulses wet_galoshes heron_slips dark_prayer => heron fishing_rod revenge
1/94: muddy_water steady_pulses wet_galoshes heron_slips no_grudges => heron fishing_rod money
1/95: muddy_water steady_pulses wet_brogues full_larder no_romance dark_prayer => snipe fishing_rod revenge
1/96: muddy_water steady_pulses wet_brogues full_larder no_romance no_grudges => snipe fishing_rod money
1/97: muddy_water steady_pulses wet_brogues full_larder love_letter => snipe fishing_rod love
1/98: muddy_water steady_pulses wet_brogues missing_sardines no_romance dark_prayer => coot fishing_rod revenge
1/99: muddy_water steady_pulses wet_brogues missing_sardines no_romance no_grudges => coot fishing_rod money
1/100: muddy_water steady_pulses wet_brogues missing_sardines love_letter => coot fishing_rod love
2/1: dry_boots empty_corridor missing_tonic ash turned_portrait barking_dog => snipe ice_key fear
2/2: dry_boots empty_corridor missing_tonic ash turned_portrait silent_dog => bittern ice_key fear
2/3: dry_boots empty_corridor missing_tonic ash staring_portrait no_romance => bittern ice_key money
2/4: dry_boots empty_corridor missing_tonic ash staring_portrait love_letter => bittern ice_key love
2/5: dry_boots empty_corridor missing_tonic clean_carpet lantern => coot ice_key fear
2/6: dry_boots empty_corridor missing_tonic clean_carpet empty_grounds dark_prayer => teal ice_key fear
2/7: dry_boots empty_corridor missing_tonic clean_carpet empty_grounds no_grudges => plover ice_key fear
2/8: dry_boots empty_corridor steady_pulses no_romance lantern => coot ice_key money
2/9: dry_boots empty_corridor steady_pulses no_romance empty_grounds dark_prayer => teal ice_key money
2/10: dry_boots empty_corridor steady_pulses no_romance empty_grounds no_grudges silent_night => plover ice_key money
2/11: dry_boots empty_corridor steady_pulses no_romance empty_grounds no_grudges creaking_hinge => snipe ice_key money
2/12: dry_boots empty_corridor steady_pulses love_letter lantern => coot ice_key love
2/13: dry_boots empty_corridor steady_pulses love_letter empty_grounds dark_prayer => teal ice_key love
2/14: dry_boots empty_corridor steady_pulses love_letter empty_grounds no_grudges silent_night => plover ice_key love
2/15: dry_boots empty_corridor steady_pulses love_letter empty_grounds no_grudges creaking_hinge => snipe ice_key love
2/16: dry_boots glint_of_glass missing_tonic ash no_romance asking_price => bittern aquarium money
2/17: dry_boots glint_of_glass missing_tonic ash no_romance blank_blotter => bittern aquarium fear
2/18: dry_boots glint_of_glass missing_tonic ash love_letter => bittern aquarium love
2/19: dry_boots glint_of_glass missing_tonic clean_carpet lantern => coot aquarium fear
2/20: dry_boots glint_of_glass missing_tonic clean_carpet empty_grounds => teal aquarium fear
2/21: dry_boots glint_of_glass steady_pulses no_romance lantern => coot aquarium money
2/22: dry_boots glint_of_glass steady_pulses no_romance empty_grounds => teal aquarium money
2/23: dry_boots glint_of_glass steady_pulses love_letter lantern => coot aquarium love
2/24: dry_boots glint_of_glass steady_pulses love_letter empty_grounds => teal aquarium love
2/25: dry_boots bare_face silent_night no_romance missing_tonic => snipe aquarium fear
2/26: dry_boots bare_face silent_night no_romance steady_pulses => snipe aquarium money
2/27: dry_boots bare_face silent_night love_letter => snipe aquarium love
2/28: dry_boots bare_face plover_slips no_romance missing_tonic => plover aquarium fear
2/29: dry_boots bare_face plover_slips no_romance steady_pulses => plover aquarium money
2/30: dry_boots bare_face plover_slips love_letter => plover aquarium love
2/31: wet_galoshes silent_night missing_tonic salt_water => plover diving_suit fear
2/32: wet_galoshes silent_night missing_tonic muddy_water no_romance asking_price => bittern otter money
2/33: wet_galoshes silent_night missing_tonic muddy_water no_romance blank_blotter barking_dog => bittern otter fear
2/34: wet_galoshes silent_night missing_tonic muddy_water no_romance blank_blotter silent_dog => plover fishing_rod fear
2/35: wet_galoshes silent_night missing_tonic muddy_water love_letter => bittern otter love
2/36: wet_galoshes silent_night steady_pulses salt_water no_romance => plover diving_suit money
2/37: wet_galoshes silent_night steady_pulses salt_water love_letter => plover diving_suit love
2/38: wet_galoshes silent_night steady_pulses muddy_water no_romance => plover fishing_rod money
2/39: wet_galoshes silent_night steady_pulses muddy_water love_letter => plover fishing_rod love
2/40: wet_galoshes creaking_hinge salt_water no_romance asking_price => bittern diving_suit money
2/41: wet_galoshes creaking_hinge salt_water no_romance blank_blotter => bittern diving_suit fear
2/42: wet_galoshes creaking_hinge salt_water love_letter => bittern diving_suit love
2/43: wet_galoshes creaking_hinge muddy_water no_romance asking_price => bittern fishing_rod money
2/44: wet_galoshes creaking_hinge muddy_water no_romance blank_blotter => bittern fishing_rod fear
2/45: wet_galoshes creaking_hinge muddy_water love_letter => bittern fishing_rod love
2/46: wet_galoshes plover_slips no_romance missing_tonic => plover otter fear
2/47: wet_galoshes plover_slips no_romance steady_pulses => plover otter money
2/48: wet_galoshes plover_slips love_letter => plover otter love
2/49: wet_brogues full_larder salt_water no_romance missing_tonic dark_prayer => teal diving_suit fear
2/50: wet_brogues full_larder salt_water no_romance missing_tonic no_grudges ash => snipe diving_suit fear
2/51: wet_brogues full_larder salt_water no_romance missing_tonic no_grudges clean_carpet => coot diving_suit fear
2/52: wet_brogues full_larder salt_water no_romance steady_pulses dark_prayer => teal diving_suit money
2/53: wet_brogues full_larder salt_water no_romance steady_pulses no_grudges ash => snipe diving_suit money
2/54: wet_brogues full_larder salt_water no_romance steady_pulses no_grudges clean_carpet => coot diving_suit money
2/55: wet_brogues full_larder salt_water love_letter dark_prayer => teal diving_suit love
2/56: wet_brogues full_larder salt_water love_letter no_grudges ash => snipe diving_suit love
2/57: wet_brogues full_larder salt_water love_letter no_grudges clean_carpet => coot diving_suit love
2/58: wet_brogues full_larder muddy_water silent_night no_romance missing_tonic => snipe otter fear
2/59: wet_brogues full_larder muddy_water silent_night no_romance steady_pulses => snipe otter money
2/60: wet_brogues full_larder muddy_water silent_night love_letter => snipe otter love
2/61: wet_brogues full_larder muddy_water creaking_hinge no_romance missing_tonic => snipe fishing_rod fear
2/62: wet_brogues full_larder muddy_water creaking_hinge no_romance steady_pulses => snipe fishing_rod money
2/63: wet_brogues full_larder muddy_water creaking_hinge love_letter => snipe fishing_rod love
2/64: wet_brogues missing_sardines dark_prayer silent_night no_romance missing_tonic => teal otter fear
2/65: wet_brogues missing_sardines dark_prayer silent_night no_romance steady_pulses => teal otter money
2/66: wet_brogues missing_sardines dark_prayer silent_night love_letter => teal otter love
2/67: wet_brogues missing_sardines dark_prayer creaking_hinge no_romance missing_tonic => teal fishing_rod fear
2/68: wet_brogues missing_sardines dark_prayer creaking_hinge no_romance steady_pulses => teal fishing_rod money
2/69: wet_brogues missing_sardines dark_prayer creaking_hinge love_letter => teal fishing_rod love
2/70: wet_brogues missing_sardines no_grudges silent_night no_romance missing_tonic => coot otter fear
2/71: wet_brogues missing_sardines no_grudges silent_night no_romance steady_pulses => coot otter money
2/72: wet_brogues missing_sardines no_grudges silent_night love_letter => coot otter love
2/73: wet_brogues missing_sardines no_grudges creaking_hinge no_romance missing_tonic => coot fishing_rod fear
2/74: wet_brogues missing_sardines no_grudges creaking_hinge no_romance steady_pulses => coot fishing_rod money
2/75: wet_brogues missing_sardines no_grudges creaking_hinge love_letter => coot fishing_rod love
3/1: icy_water empty_corridor dark_prayer no_romance lantern => coot ice_key revenge
3/2: icy_water empty_corridor dark_prayer no_romance empty_grounds missing_tonic => bittern ice_key revenge
3/3: icy_water empty_corridor dark_prayer no_romance empty_grounds steady_pulses silent_night => plover ice_key revenge
3/4: icy_water empty_corridor dark_prayer no_romance empty_grounds steady_pulses creaking_hinge => teal ice_key money
3/5: icy_water empty_corridor dark_prayer love_letter => teal ice_key love
3/6: icy_water empty_corridor dark_prayer heron_slips => heron ice_key revenge
3/7: icy_water empty_corridor no_grudges no_romance lantern => coot ice_key money
3/8: icy_water empty_corridor no_grudges no_romance empty_grounds missing_tonic => bittern ice_key money
3/9: icy_water empty_corridor no_grudges no_romance empty_grounds steady_pulses silent_night => plover ice_key money
3/10: icy_water empty_corridor no_grudges no_romance empty_grounds steady_pulses creaking_hinge => heron ice_key love
3/11: icy_water empty_corridor no_grudges love_letter lantern => coot ice_key love
3/12: icy_water empty_corridor no_grudges love_letter empty_grounds missing_tonic => bittern ice_key love
3/13: icy_water empty_corridor no_grudges love_letter empty_grounds steady_pulses => plover ice_key love
3/14: icy_water empty_corridor no_grudges heron_slips => heron ice_key money
3/15: icy_water empty_corridor teal_slips => teal ice_key revenge
3/16: icy_water glint_of_glass dark_prayer no_romance lantern => coot ice_double revenge
3/17: icy_water glint_of_glass dark_prayer no_romance empty_grounds missing_tonic => bittern ice_double revenge
3/18: icy_water glint_of_glass dark_prayer no_romance empty_grounds steady_pulses => teal ice_double money
3/19: icy_water glint_of_glass dark_prayer love_letter => teal ice_double love
3/20: icy_water glint_of_glass no_grudges no_romance lantern => coot ice_double money
3/21: icy_water glint_of_glass no_grudges no_romance empty_grounds => bittern ice_double money
3/22: icy_water glint_of_glass no_grudges love_letter lantern => coot ice_double love
3/23: icy_water glint_of_glass no_grudges love_letter empty_grounds => bittern ice_double love
3/24: icy_water glint_of_glass teal_slips => teal ice_double revenge
3/25: icy_water bare_face no_romance dark_prayer => plover ice_double revenge
3/26: icy_water bare_face no_romance no_grudges silent_night => heron ice_double love
3/27: icy_water bare_face no_romance no_grudges plover_slips => plover ice_double money
3/28: icy_water bare_face love_letter => plover ice_double love
3/29: icy_water bare_face heron_slips dark_prayer => heron ice_double revenge
3/30: icy_water bare_face heron_slips no_grudges => heron ice_double money
3/31: salt_water dry_boots dark_prayer no_romance lantern => coot aquarium revenge
3/32: salt_water dry_boots dark_prayer no_romance empty_grounds missing_tonic => bittern aquarium revenge
3/33: salt_water dry_boots dark_prayer no_romance empty_grounds steady_pulses silent_night => teal aquarium money
3/34: salt_water dry_boots dark_prayer no_romance empty_grounds steady_pulses plover_slips => plover aquarium revenge
3/35: salt_water dry_boots dark_prayer love_letter => teal aquarium love
3/36: salt_water dry_boots dark_prayer heron_slips => heron aquarium revenge
3/37: salt_water dry_boots no_grudges no_romance glint_of_glass lantern => coot aquarium money
3/38: salt_water dry_boots no_grudges no_romance glint_of_glass empty_grounds => bittern aquarium money
3/39: salt_water dry_boots no_grudges no_romance bare_face silent_night => heron aquarium love
3/40: salt_water dry_boots no_grudges no_romance bare_face plover_slips => plover aquarium money
3/41: salt_water dry_boots no_grudges love_letter lantern => coot aquarium love
3/42: salt_water dry_boots no_grudges love_letter empty_grounds missing_tonic => bittern aquarium love
3/43: salt_water dry_boots no_grudges love_letter empty_grounds steady_pulses => plover aquarium love
3/44: salt_water dry_boots no_grudges heron_slips => heron aquarium money
3/45: salt_water dry_boots teal_slips => teal aquarium revenge
3/46: salt_water wet_galoshes no_romance dark_prayer missing_tonic => bittern diving_suit revenge
3/47: salt_water wet_galoshes no_romance dark_prayer steady_pulses => plover diving_suit revenge
3/48: salt_water wet_galoshes no_romance no_grudges missing_tonic => bittern diving_suit money
3/49: salt_water wet_galoshes no_romance no_grudges steady_pulses silent_night => plover diving_suit money
3/50: salt_water wet_galoshes no_romance no_grudges steady_pulses creaking_hinge => heron diving_suit love
3/51: salt_water wet_galoshes love_letter missing_tonic => bittern diving_suit love
3/52: salt_water wet_galoshes love_letter steady_pulses => plover diving_suit love
3/53: salt_water wet_galoshes heron_slips dark_prayer => heron diving_suit revenge
3/54: salt_water wet_galoshes heron_slips no_grudges => heron diving_suit money
3/55: salt_water wet_brogues dark_prayer no_romance asking_price => teal diving_suit money
3/56: salt_water wet_brogues dark_prayer no_romance blank_blotter => coot diving_suit revenge
3/57: salt_water wet_brogues dark_prayer love_letter => teal diving_suit love
3/58: salt_water wet_brogues no_grudges no_romance => coot diving_suit money
3/59: salt_water wet_brogues no_grudges love_letter => coot diving_suit love
3/60: salt_water wet_brogues teal_slips => teal diving_suit revenge
3/61: muddy_water silent_night dark_prayer wet_galoshes no_romance missing_tonic => bittern otter revenge
3/62: muddy_water silent_night dark_prayer wet_galoshes no_romance steady_pulses => plover fishing_rod revenge
3/63: muddy_water silent_night dark_prayer wet_galoshes heron_slips => heron otter revenge
3/64: muddy_water silent_night dark_prayer wet_brogues no_romance asking_price => teal otter money
3/65: muddy_water silent_night dark_prayer wet_brogues no_romance blank_blotter => coot otter revenge
3/66: muddy_water silent_night dark_prayer wet_brogues love_letter => teal otter love
3/67: muddy_water silent_night no_grudges no_romance missing_tonic => bittern otter money
3/68: muddy_water silent_night no_grudges no_romance steady_pulses wet_galoshes asking_price => plover fishing_rod money
3/69: muddy_water silent_night no_grudges no_romance steady_pulses wet_galoshes blank_blotter => heron otter love
3/70: muddy_water silent_night no_grudges no_romance steady_pulses wet_brogues => coot otter money
3/71: muddy_water silent_night no_grudges love_letter missing_tonic => bittern otter love
3/72: muddy_water silent_night no_grudges love_letter steady_pulses wet_galoshes => plover fishing_rod love
3/73: muddy_water silent_night no_grudges love_letter steady_pulses wet_brogues => coot otter love
3/74: muddy_water silent_night no_grudges heron_slips => heron otter money
3/75: muddy_water silent_night teal_slips => teal otter revenge
3/76: muddy_water creaking_hinge dark_prayer no_romance missing_tonic => bittern fishing_rod revenge
3/77: muddy_water creaking_hinge dark_prayer no_romance steady_pulses asking_price => teal fishing_rod money
3/78: muddy_water creaking_hinge dark_prayer no_romance steady_pulses blank_blotter => coot fishing_rod revenge
3/79: muddy_water creaking_hinge dark_prayer love_letter => teal fishing_rod love
3/80: muddy_water creaking_hinge dark_prayer heron_slips => heron fishing_rod revenge
3/81: muddy_water creaking_hinge no_grudges no_romance missing_tonic => bittern fishing_rod money
3/82: muddy_water creaking_hinge no_grudges no_romance steady_pulses wet_galoshes => heron fishing_rod love
3/83: muddy_water creaking_hinge no_grudges no_romance steady_pulses wet_brogues => coot fishing_rod money
3/84: muddy_water creaking_hinge no_grudges love_letter missing_tonic => bittern fishing_rod love
3/85: muddy_water creaking_hinge no_grudges love_letter steady_pulses => coot fishing_rod love
3/86: muddy_water creaking_hinge no_grudges heron_slips => heron fishing_rod money
3/87: muddy_water creaking_hinge teal_slips => teal fishing_rod revenge
3/88: muddy_water plover_slips no_romance dark_prayer => plover otter revenge
3/89: muddy_water plover_slips no_romance no_grudges => plover otter money
3/90: muddy_water plover_slips love_letter => plover otter love
4/1: dry_boots icy_water dark_prayer no_romance missing_tonic ash => bittern ice_double revenge
4/2: dry_boots icy_water dark_prayer no_romance missing_tonic clean_carpet => teal ice_double fear
4/3: dry_boots icy_water dark_prayer no_romance steady_pulses lantern => coot ice_double revenge
4/4: dry_boots icy_water dark_prayer no_romance steady_pulses empty_grounds ash => snipe ice_double revenge
4/5: dry_boots icy_water dark_prayer no_romance steady_pulses empty_grounds clean_carpet => teal ice_double money
4/6: dry_boots icy_water dark_prayer love_letter => teal ice_double love
4/7: dry_boots icy_water dark_prayer heron_slips => heron ice_double revenge
4/8: dry_boots icy_water no_grudges missing_tonic no_romance lantern => coot ice_double fear
4/9: dry_boots icy_water no_grudges missing_tonic no_romance empty_grounds asking_price => bittern ice_double money
4/10: dry_boots icy_water no_grudges missing_tonic no_romance empty_grounds blank_blotter barking_dog => snipe ice_double fear
4/11: dry_boots icy_water no_grudges missing_tonic no_romance empty_grounds blank_blotter silent_dog => bittern ice_double fear
4/12: dry_boots icy_water no_grudges missing_tonic love_letter => bittern ice_double love
4/13: dry_boots icy_water no_grudges missing_tonic heron_slips => heron ice_double fear
4/14: dry_boots icy_water no_grudges steady_pulses no_romance lantern => coot ice_double money
4/15: dry_boots icy_water no_grudges steady_pulses no_romance empty_grounds ash => snipe ice_double money
4/16: dry_boots icy_water no_grudges steady_pulses no_romance empty_grounds clean_carpet => heron ice_double love
4/17: dry_boots icy_water no_grudges steady_pulses love_letter lantern => coot ice_double love
4/18: dry_boots icy_water no_grudges steady_pulses love_letter empty_grounds => snipe ice_double love
4/19: dry_boots icy_water no_grudges steady_pulses heron_slips => heron ice_double money
4/20: dry_boots icy_water teal_slips => teal ice_double revenge
4/21: dry_boots salt_water dark_prayer no_romance missing_tonic ash => bittern aquarium revenge
4/22: dry_boots salt_water dark_prayer no_romance missing_tonic clean_carpet => teal aquarium fear
4/23: dry_boots salt_water dark_prayer no_romance steady_pulses lantern => coot aquarium revenge
4/24: dry_boots salt_water dark_prayer no_romance steady_pulses empty_grounds full_larder => snipe aquarium revenge
4/25: dry_boots salt_water dark_prayer no_romance steady_pulses empty_grounds missing_sardines => teal aquarium money
4/26: dry_boots salt_water dark_prayer love_letter => teal aquarium love
4/27: dry_boots salt_water dark_prayer heron_slips => heron aquarium revenge
4/28: dry_boots salt_water no_grudges missing_tonic no_romance lantern => coot aquarium fear
4/29: dry_boots salt_water no_grudges missing_tonic no_romance empty_grounds full_larder => snipe aquarium fear
4/30: dry_boots salt_water no_grudges missing_tonic no_romance empty_grounds missing_sardines asking_price => bittern aquarium money
4/31: dry_boots salt_water no_grudges missing_tonic no_romance empty_grounds missing_sardines blank_blotter => bittern aquarium fear
4/32: dry_boots salt_water no_grudges missing_tonic love_letter => bittern aquarium love
4/33: dry_boots salt_water no_grudges missing_tonic heron_slips => heron aquarium fear
4/34: dry_boots salt_water no_grudges steady_pulses no_romance lantern => coot aquarium money
4/35: dry_boots salt_water no_grudges steady_pulses no_romance empty_grounds full_larder => snipe aquarium money
4/36: dry_boots salt_water no_grudges steady_pulses no_romance empty_grounds missing_sardines => heron aquarium love
4/37: dry_boots salt_water no_grudges steady_pulses love_letter lantern => coot aquarium love
4/38: dry_boots salt_water no_grudges steady_pulses love_letter empty_grounds => snipe aquarium love
4/39: dry_boots salt_water no_grudges steady_pulses heron_slips => heron aquarium money
4/40: dry_boots salt_water teal_slips => teal aquarium revenge
4/41: wet_galoshes no_romance salt_water dark_prayer => bittern diving_suit revenge
4/42: wet_galoshes no_romance salt_water no_grudges missing_tonic asking_price => bittern diving_suit money
4/43: wet_galoshes no_romance salt_water no_grudges missing_tonic blank_blotter => bittern diving_suit fear
4/44: wet_galoshes no_romance salt_water no_grudges steady_pulses => heron diving_suit love
4/45: wet_galoshes no_romance muddy_water silent_night dark_prayer => bittern otter revenge
4/46: wet_galoshes no_romance muddy_water silent_night no_grudges missing_tonic asking_price => bittern otter money
4/47: wet_galoshes no_romance muddy_water silent_night no_grudges missing_tonic blank_blotter => bittern otter fear
4/48: wet_galoshes no_romance muddy_water silent_night no_grudges steady_pulses => heron otter love
4/49: wet_galoshes no_romance muddy_water creaking_hinge dark_prayer => bittern fishing_rod revenge
4/50: wet_galoshes no_romance muddy_water creaking_hinge no_grudges missing_tonic asking_price => bittern fishing_rod money
4/51: wet_galoshes no_romance muddy_water creaking_hinge no_grudges missing_tonic blank_blotter => bittern fishing_rod fear
4/52: wet_galoshes no_romance muddy_water creaking_hinge no_grudges steady_pulses => heron fishing_rod love
4/53: wet_galoshes love_letter salt_water => bittern diving_suit love
4/54: wet_galoshes love_letter muddy_water silent_night => bittern otter love
4/55: wet_galoshes love_letter muddy_water creaking_hinge => bittern fishing_rod love
4/56: wet_galoshes heron_slips salt_water dark_prayer => heron diving_suit revenge
4/57: wet_galoshes heron_slips salt_water no_grudges missing_tonic => heron diving_suit fear
4/58: wet_galoshes heron_slips salt_water no_grudges steady_pulses => heron diving_suit money
4/59: wet_galoshes heron_slips muddy_water silent_night dark_prayer => heron otter revenge
4/60: wet_galoshes heron_slips muddy_water silent_night no_grudges missing_tonic => heron otter fear
4/61: wet_galoshes heron_slips muddy_water silent_night no_grudges steady_pulses => heron otter money
4/62: wet_galoshes heron_slips muddy_water creaking_hinge dark_prayer => heron fishing_rod revenge
4/63: wet_galoshes heron_slips muddy_water creaking_hinge no_grudges missing_tonic => heron fishing_rod fear
4/64: wet_galoshes heron_slips muddy_water creaking_hinge no_grudges steady_pulses => heron fishing_rod money
4/65: wet_brogues dark_prayer full_larder salt_water no_romance missing_tonic => teal diving_suit fear
4/66: wet_brogues dark_prayer full_larder salt_water no_romance steady_pulses ash => snipe diving_suit revenge
4/67: wet_brogues dark_prayer full_larder salt_water no_romance steady_pulses clean_carpet asking_price => teal diving_suit money
4/68: wet_brogues dark_prayer full_larder salt_water no_romance steady_pulses clean_carpet blank_blotter => coot diving_suit revenge
4/69: wet_brogues dark_prayer full_larder salt_water love_letter => teal diving_suit love
4/70: wet_brogues dark_prayer full_larder muddy_water silent_night => snipe otter revenge
4/71: wet_brogues dark_prayer full_larder muddy_water creaking_hinge => snipe fishing_rod revenge
4/72: wet_brogues dark_prayer missing_sardines silent_night no_romance missing_tonic => teal otter fear
4/73: wet_brogues dark_prayer missing_sardines silent_night no_romance steady_pulses asking_price => teal otter money
4/74: wet_brogues dark_prayer missing_sardines silent_night no_romance steady_pulses blank_blotter => coot otter revenge
4/75: wet_brogues dark_prayer missing_sardines silent_night love_letter => teal otter love
4/76: wet_brogues dark_prayer missing_sardines creaking_hinge no_romance missing_tonic => teal fishing_rod fear
4/77: wet_brogues dark_prayer missing_sardines creaking_hinge no_romance steady_pulses asking_price => teal fishing_rod money
4/78: wet_brogues dark_prayer missing_sardines creaking_hinge no_romance steady_pulses blank_blotter => coot fishing_rod revenge
4/79: wet_brogues dark_prayer missing_sardines creaking_hinge love_letter => teal fishing_rod love
4/80: wet_brogues no_grudges salt_water ash no_romance missing_tonic => snipe diving_suit fear
4/81: wet_brogues no_grudges salt_water ash no_romance steady_pulses => snipe diving_suit money
4/82: wet_brogues no_grudges salt_water ash love_letter => snipe diving_suit love
4/83: wet_brogues no_grudges salt_water clean_carpet no_romance missing_tonic => coot diving_suit fear
4/84: wet_brogues no_grudges salt_water clean_carpet no_romance steady_pulses => coot diving_suit money
4/85: wet_brogues no_grudges salt_water clean_carpet love_letter => coot diving_suit love
4/86: wet_brogues no_grudges muddy_water silent_night full_larder no_romance missing_tonic => snipe otter fear
4/87: wet_brogues no_grudges muddy_water silent_night full_larder no_romance steady_pulses => snipe otter money
4/88: wet_brogues no_grudges muddy_water silent_night full_larder love_letter => snipe otter love
4/89: wet_brogues no_grudges muddy_water silent_night missing_sardines no_romance missing_tonic => coot otter fear
4/90: wet_brogues no_grudges muddy_water silent_night missing_sardines no_romance steady_pulses => coot otter money
4/91: wet_brogues no_grudges muddy_water silent_night missing_sardines love_letter => coot otter love
4/92: wet_brogues no_grudges muddy_water creaking_hinge full_larder no_romance missing_tonic => snipe fishing_rod fear
4/93: wet_brogues no_grudges muddy_water creaking_hinge full_larder no_romance steady_pulses => snipe fishing_rod money
4/94: wet_brogues no_grudges muddy_water creaking_hinge full_larder love_letter => snipe fishing_rod love
4/95: wet_brogues no_grudges muddy_water creaking_hinge missing_sardines no_romance missing_tonic => coot fishing_rod fear
4/96: wet_brogues no_grudges muddy_water creaking_hinge missing_sardines no_romance steady_pulses => coot fishing_rod money
4/97: wet_brogues no_grudges muddy_water creaking_hinge missing_sardines love_letter => coot fishing_rod love
4/98: wet_brogues teal_slips salt_water => teal diving_suit revenge
4/99: wet_brogues teal_slips muddy_water silent_night => teal otter revenge
4/100: wet_brogues teal_slips muddy_water creaking_hinge => teal fishing_rod revenge
5/1: icy_water empty_corridor dark_prayer no_romance missing_tonic ash => bittern ice_key revenge
5/2: icy_water empty_corridor dark_prayer no_romance missing_tonic clean_carpet => teal ice_key fear
5/3: icy_water empty_corridor dark_prayer no_romance steady_pulses silent_night => plover ice_key revenge
5/4: icy_water empty_corridor dark_prayer no_romance steady_pulses creaking_hinge ash => snipe ice_key revenge
5/5: icy_water empty_corridor dark_prayer no_romance steady_pulses creaking_hinge clean_carpet => teal ice_key money
5/6: icy_water empty_corridor dark_prayer love_letter => teal ice_key love
5/7: icy_water empty_corridor dark_prayer heron_slips => heron ice_key revenge
5/8: icy_water empty_corridor no_grudges missing_tonic no_romance silent_night => plover ice_key fear
5/9: icy_water empty_corridor no_grudges missing_tonic no_romance creaking_hinge asking_price => bittern ice_key money
5/10: icy_water empty_corridor no_grudges missing_tonic no_romance creaking_hinge blank_blotter barking_dog => snipe ice_key fear
5/11: icy_water empty_corridor no_grudges missing_tonic no_romance creaking_hinge blank_blotter silent_dog => bittern ice_key fear
5/12: icy_water empty_corridor no_grudges missing_tonic love_letter => bittern ice_key love
5/13: icy_water empty_corridor no_grudges missing_tonic heron_slips => heron ice_key fear
5/14: icy_water empty_corridor no_grudges steady_pulses no_romance silent_night => plover ice_key money
5/15: icy_water empty_corridor no_grudges steady_pulses no_romance creaking_hinge ash => snipe ice_key money
5/16: icy_water empty_corridor no_grudges steady_pulses no_romance creaking_hinge clean_carpet => heron ice_key love
5/17: icy_water empty_corridor no_grudges steady_pulses love_letter silent_night => plover ice_key love
5/18: icy_water empty_corridor no_grudges steady_pulses love_letter creaking_hinge => snipe ice_key love
5/19: icy_water empty_corridor no_grudges steady_pulses heron_slips => heron ice_key money
5/20: icy_water empty_corridor teal_slips => teal ice_key revenge
5/21: icy_water glint_of_glass dark_prayer missing_tonic ash => bittern ice_double revenge
5/22: icy_water glint_of_glass dark_prayer missing_tonic clean_carpet => teal ice_double fear
5/23: icy_water glint_of_glass dark_prayer steady_pulses no_romance => teal ice_double money
5/24: icy_water glint_of_glass dark_prayer steady_pulses love_letter => teal ice_double love
5/25: icy_water glint_of_glass no_grudges no_romance asking_price => bittern ice_double money
5/26: icy_water glint_of_glass no_grudges no_romance blank_blotter => bittern ice_double fear
5/27: icy_water glint_of_glass no_grudges love_letter => bittern ice_double love
5/28: icy_water glint_of_glass teal_slips => teal ice_double revenge
5/29: icy_water bare_face no_romance silent_night dark_prayer => snipe ice_double revenge
5/30: icy_water bare_face no_romance silent_night no_grudges missing_tonic => snipe ice_double fear
5/31: icy_water bare_face no_romance silent_night no_grudges steady_pulses ash => snipe ice_double money
5/32: icy_water bare_face no_romance silent_night no_grudges steady_pulses clean_carpet => heron ice_double love
5/33: icy_water bare_face no_romance plover_slips dark_prayer => plover ice_double revenge
5/34: icy_water bare_face no_romance plover_slips no_grudges missing_tonic => plover ice_double fear
5/35: icy_water bare_face no_romance plover_slips no_grudges steady_pulses => plover ice_double money
5/36: icy_water bare_face love_letter silent_night => snipe ice_double love
5/37: icy_water bare_face love_letter plover_slips => plover ice_double love
5/38: icy_water bare_face heron_slips dark_prayer => heron ice_double revenge
5/39: icy_water bare_face heron_slips no_grudges missing_tonic => heron ice_double fear
5/40: icy_water bare_face heron_slips no_grudges steady_pulses => heron ice_double money
5/41: salt_water dry_boots dark_prayer glint_of_glass missing_tonic ash => bittern aquarium revenge
5/42: salt_water dry_boots dark_prayer glint_of_glass missing_tonic clean_carpet => teal aquarium fear
5/43: salt_water dry_boots dark_prayer glint_of_glass steady_pulses no_romance => teal aquarium money
5/44: salt_water dry_boots dark_prayer glint_of_glass steady_pulses love_letter => teal aquarium love
5/45: salt_water dry_boots dark_prayer bare_face no_romance silent_night => snipe aquarium revenge
5/46: salt_water dry_boots dark_prayer bare_face no_romance plover_slips => plover aquarium revenge
5/47: salt_water dry_boots dark_prayer bare_face heron_slips => heron aquarium revenge
5/48: salt_water dry_boots no_grudges missing_tonic glint_of_glass no_romance asking_price => bittern aquarium money
5/49: salt_water dry_boots no_grudges missing_tonic glint_of_glass no_romance blank_blotter => bittern aquarium fear
5/50: salt_water dry_boots no_grudges missing_tonic glint_of_glass love_letter => bittern aquarium love
5/51: salt_water dry_boots no_grudges missing_tonic bare_face no_romance silent_night => snipe aquarium fear
5/52: salt_water dry_boots no_grudges missing_tonic bare_face no_romance plover_slips => plover aquarium fear
5/53: salt_water dry_boots no_grudges missing_tonic bare_face heron_slips => heron aquarium fear
5/54: salt_water dry_boots no_grudges steady_pulses no_romance silent_night full_larder => snipe aquarium money
5/55: salt_water dry_boots no_grudges steady_pulses no_romance silent_night missing_sardines => heron aquarium love
5/56: salt_water dry_boots no_grudges steady_pulses no_romance plover_slips => plover aquarium money
5/57: salt_water dry_boots no_grudges steady_pulses love_letter silent_night => snipe aquarium love
5/58: salt_water dry_boots no_grudges steady_pulses love_letter plover_slips => plover aquarium love
5/59: salt_water dry_boots no_grudges steady_pulses heron_slips => heron aquarium money
5/60: salt_water dry_boots teal_slips => teal aquarium revenge
5/61: salt_water wet_galoshes missing_tonic turned_portrait no_romance silent_night => plover diving_suit fear
5/62: salt_water wet_galoshes missing_tonic turned_portrait no_romance creaking_hinge => bittern diving_suit fear
5/63: salt_water wet_galoshes missing_tonic turned_portrait heron_slips => heron diving_suit fear
5/64: salt_water wet_galoshes missing_tonic staring_portrait no_romance dark_prayer => bittern diving_suit revenge
5/65: salt_water wet_galoshes missing_tonic staring_portrait no_romance no_grudges => bittern diving_suit money
5/66: salt_water wet_galoshes missing_tonic staring_portrait love_letter => bittern diving_suit love
5/67: salt_water wet_galoshes steady_pulses no_romance dark_prayer => plover diving_suit revenge
5/68: salt_water wet_galoshes steady_pulses no_romance no_grudges silent_night => plover diving_suit money
5/69: salt_water wet_galoshes steady_pulses no_romance no_grudges creaking_hinge => heron diving_suit love
5/70: salt_water wet_galoshes steady_pulses love_letter => plover diving_suit love
5/71: salt_water wet_galoshes steady_pulses heron_slips dark_prayer => heron diving_suit revenge
5/72: salt_water wet_galoshes steady_pulses heron_slips no_grudges => heron diving_suit money
5/73: salt_water wet_brogues dark_prayer no_romance missing_tonic => teal diving_suit fear
5/74: salt_water wet_brogues dark_prayer no_romance steady_pulses ash => snipe diving_suit revenge
5/75: salt_water wet_brogues dark_prayer no_romance steady_pulses clean_carpet => teal diving_suit money
5/76: salt_water wet_brogues dark_prayer love_letter => teal diving_suit love
5/77: salt_water wet_brogues no_grudges no_romance missing_tonic => snipe diving_suit fear
5/78: salt_water wet_brogues no_grudges no_romance steady_pulses => snipe diving_suit money
5/79: salt_water wet_brogues no_grudges love_letter => snipe diving_suit love
5/80: salt_water wet_brogues teal_slips => teal diving_suit revenge
5/81: muddy_water silent_night dark_prayer wet_galoshes no_romance missing_tonic => bittern otter revenge
5/82: muddy_water silent_night dark_prayer wet_galoshes no_romance steady_pulses => plover fishing_rod revenge
5/83: muddy_water silent_night dark_prayer wet_galoshes heron_slips => heron otter revenge
5/84: muddy_water silent_night dark_prayer wet_brogues no_romance missing_tonic => teal otter fear
5/85: muddy_water silent_night dark_prayer wet_brogues no_romance steady_pulses full_larder => snipe otter revenge
5/86: muddy_water silent_night dark_prayer wet_brogues no_romance steady_pulses missing_sardines => teal otter money
5/87: muddy_water silent_night dark_prayer wet_brogues love_letter => teal otter love
5/88: muddy_water silent_night no_grudges missing_tonic no_romance full_larder => snipe otter fear
5/89: muddy_water silent_night no_grudges missing_tonic no_romance missing_sardines asking_price => bittern otter money
5/90: muddy_water silent_night no_grudges missing_tonic no_romance missing_sardines blank_blotter barking_dog => bittern otter fear
5/91: muddy_water silent_night no_grudges missing_tonic no_romance missing_sardines blank_blotter silent_dog => plover fishing_rod fear
5/92: muddy_water silent_night no_grudges missing_tonic love_letter => bittern otter love
5/93: muddy_water silent_night no_grudges missing_tonic heron_slips => heron otter fear
5/94: muddy_water silent_night no_grudges steady_pulses no_romance full_larder => snipe otter money
5/95: muddy_water silent_night no_grudges steady_pulses no_romance missing_sardines asking_price => plover fishing_rod money
5/96: muddy_water silent_night no_grudges steady_pulses no_romance missing_sardines blank_blotter => heron otter love
5/97: muddy_water silent_night no_grudges steady_pulses love_letter full_larder => snipe otter love
5/98: muddy_water silent_night no_grudges steady_pulses love_letter missing_sardines => plover fishing_rod love
5/99: muddy_water silent_night no_grudges steady_pulses heron_slips => heron otter money
5/100: muddy_water silent_night teal_slips => teal otter revenge
5/101: muddy_water creaking_hinge wet_galoshes no_romance dark_prayer => bittern fishing_rod revenge
5/102: muddy_water creaking_hinge wet_galoshes no_romance no_grudges missing_tonic asking_price => bittern fishing_rod money
5/103: muddy_water creaking_hinge wet_galoshes no_romance no_grudges missing_tonic blank_blotter => bittern fishing_rod fear
5/104: muddy_water creaking_hinge wet_galoshes no_romance no_grudges steady_pulses => heron fishing_rod love
5/105: muddy_water creaking_hinge wet_galoshes love_letter => bittern fishing_rod love
5/106: muddy_water creaking_hinge wet_galoshes heron_slips dark_prayer => heron fishing_rod revenge
5/107: muddy_water creaking_hinge wet_galoshes heron_slips no_grudges missing_tonic => heron fishing_rod fear
5/108: muddy_water creaking_hinge wet_galoshes heron_slips no_grudges steady_pulses => heron fishing_rod money
5/109: muddy_water creaking_hinge wet_brogues dark_prayer no_romance missing_tonic => teal fishing_rod fear
5/110: muddy_water creaking_hinge wet_brogues dark_prayer no_romance steady_pulses full_larder => snipe fishing_rod revenge
5/111: muddy_water creaking_hinge wet_brogues dark_prayer no_romance steady_pulses missing_sardines => teal fishing_rod money
5/112: muddy_water creaking_hinge wet_brogues dark_prayer love_letter => teal fishing_rod love
5/113: muddy_water creaking_hinge wet_brogues no_grudges no_romance missing_tonic => snipe fishing_rod fear
5/114: muddy_water creaking_hinge wet_brogues no_grudges no_romance steady_pulses => snipe fishing_rod money
5/115: muddy_water creaking_hinge wet_brogues no_grudges love_letter => snipe fishing_rod love
5/116: muddy_water creaking_hinge wet_brogues teal_slips => teal fishing_rod revenge
5/117: muddy_water plover_slips no_romance dark_prayer => plover otter revenge
5/118: muddy_water plover_slips no_romance no_grudges missing_tonic => plover otter fear
5/119: muddy_water plover_slips no_romance no_grudges steady_pulses => plover otter money
5/120: muddy_water plover_slips love_letter => plover otter love
6/1: icy_water empty_corridor dark_prayer missing_tonic ash => bittern ice_key revenge
6/2: icy_water empty_corridor dark_prayer missing_tonic clean_carpet => teal ice_key fear
6/3: icy_water empty_corridor dark_prayer steady_pulses no_romance lantern => coot ice_key revenge
6/4: icy_water empty_corridor dark_prayer steady_pulses no_romance empty_grounds silent_night => plover ice_key revenge
6/5: icy_water empty_corridor dark_prayer steady_pulses no_romance empty_grounds creaking_hinge ash => snipe ice_key revenge
6/6: icy_water empty_corridor dark_prayer steady_pulses no_romance empty_grounds creaking_hinge clean_carpet => teal ice_key money
6/7: icy_water empty_corridor dark_prayer steady_pulses love_letter => teal ice_key love
6/8: icy_water empty_corridor no_grudges missing_tonic ash turned_portrait barking_dog => snipe ice_key fear
6/9: icy_water empty_corridor no_grudges missing_tonic ash turned_portrait silent_dog => bittern ice_key fear
6/10: icy_water empty_corridor no_grudges missing_tonic ash staring_portrait no_romance => bittern ice_key money
6/11: icy_water empty_corridor no_grudges missing_tonic ash staring_portrait love_letter => bittern ice_key love
6/12: icy_water empty_corridor no_grudges missing_tonic clean_carpet lantern => coot ice_key fear
6/13: icy_water empty_corridor no_grudges missing_tonic clean_carpet empty_grounds => plover ice_key fear
6/14: icy_water empty_corridor no_grudges steady_pulses no_romance lantern => coot ice_key money
6/15: icy_water empty_corridor no_grudges steady_pulses no_romance empty_grounds silent_night => plover ice_key money
6/16: icy_water empty_corridor no_grudges steady_pulses no_romance empty_grounds creaking_hinge => snipe ice_key money
6/17: icy_water empty_corridor no_grudges steady_pulses love_letter lantern => coot ice_key love
6/18: icy_water empty_corridor no_grudges steady_pulses love_letter empty_grounds silent_night => plover ice_key love
6/19: icy_water empty_corridor no_grudges steady_pulses love_letter empty_grounds creaking_hinge => snipe ice_key love
6/20: icy_water empty_corridor teal_slips => teal ice_key revenge
6/21: icy_water glint_of_glass dark_prayer missing_tonic ash => bittern ice_double revenge
6/22: icy_water glint_of_glass dark_prayer missing_tonic clean_carpet => teal ice_double fear
6/23: icy_water glint_of_glass dark_prayer steady_pulses no_romance lantern => coot ice_double revenge
6/24: icy_water glint_of_glass dark_prayer steady_pulses no_romance empty_grounds => teal ice_double money
6/25: icy_water glint_of_glass dark_prayer steady_pulses love_letter => teal ice_double love
6/26: icy_water glint_of_glass no_grudges lantern no_romance missing_tonic => coot ice_double fear
6/27: icy_water glint_of_glass no_grudges lantern no_romance steady_pulses => coot ice_double money
6/28: icy_water glint_of_glass no_grudges lantern love_letter => coot ice_double love
6/29: icy_water glint_of_glass no_grudges empty_grounds no_romance asking_price => bittern ice_double money
6/30: icy_water glint_of_glass no_grudges empty_grounds no_romance blank_blotter => bittern ice_double fear
6/31: icy_water glint_of_glass no_grudges empty_grounds love_letter => bittern ice_double love
6/32: icy_water glint_of_glass teal_slips => teal ice_double revenge
6/33: icy_water bare_face silent_night no_romance dark_prayer => snipe ice_double revenge
6/34: icy_water bare_face silent_night no_romance no_grudges missing_tonic => snipe ice_double fear
6/35: icy_water bare_face silent_night no_romance no_grudges steady_pulses => snipe ice_double money
6/36: icy_water bare_face silent_night love_letter => snipe ice_double love
6/37: icy_water bare_face plover_slips no_romance dark_prayer => plover ice_double revenge
6/38: icy_water bare_face plover_slips no_romance no_grudges missing_tonic => plover ice_double fear
6/39: icy_water bare_face plover_slips no_romance no_grudges steady_pulses => plover ice_double money
6/40: icy_water bare_face plover_slips love_letter => plover ice_double love
6/41: salt_water dry_boots dark_prayer missing_tonic ash => bittern aquarium revenge
6/42: salt_water dry_boots dark_prayer missing_tonic clean_carpet => teal aquarium fear
6/43: salt_water dry_boots dark_prayer steady_pulses glint_of_glass no_romance lantern => coot aquarium revenge
6/44: salt_water dry_boots dark_prayer steady_pulses glint_of_glass no_romance empty_grounds => teal aquarium money
6/45: salt_water dry_boots dark_prayer steady_pulses glint_of_glass love_letter => teal aquarium love
6/46: salt_water dry_boots dark_prayer steady_pulses bare_face silent_night => snipe aquarium revenge
6/47: salt_water dry_boots dark_prayer steady_pulses bare_face plover_slips => plover aquarium revenge
6/48: salt_water dry_boots no_grudges missing_tonic ash turned_portrait full_larder => snipe aquarium fear
6/49: salt_water dry_boots no_grudges missing_tonic ash turned_portrait missing_sardines => bittern aquarium fear
6/50: salt_water dry_boots no_grudges missing_tonic ash staring_portrait no_romance => bittern aquarium money
6/51: salt_water dry_boots no_grudges missing_tonic ash staring_portrait love_letter => bittern aquarium love
6/52: salt_water dry_boots no_grudges missing_tonic clean_carpet lantern => coot aquarium fear
6/53: salt_water dry_boots no_grudges missing_tonic clean_carpet empty_grounds => plover aquarium fear
6/54: salt_water dry_boots no_grudges steady_pulses no_romance lantern => coot aquarium money
6/55: salt_water dry_boots no_grudges steady_pulses no_romance empty_grounds silent_night => snipe aquarium money
6/56: salt_water dry_boots no_grudges steady_pulses no_romance empty_grounds plover_slips => plover aquarium money
6/57: salt_water dry_boots no_grudges steady_pulses love_letter lantern => coot aquarium love
6/58: salt_water dry_boots no_grudges steady_pulses love_letter empty_grounds silent_night => snipe aquarium love
6/59: salt_water dry_boots no_grudges steady_pulses love_letter empty_grounds plover_slips => plover aquarium love
6/60: salt_water dry_boots teal_slips => teal aquarium revenge
6/61: salt_water wet_galoshes silent_night no_romance dark_prayer => plover diving_suit revenge
6/62: salt_water wet_galoshes silent_night no_romance no_grudges missing_tonic => plover diving_suit fear
6/63: salt_water wet_galoshes silent_night no_romance no_grudges steady_pulses => plover diving_suit money
6/64: salt_water wet_galoshes silent_night love_letter => plover diving_suit love
6/65: salt_water wet_galoshes creaking_hinge no_romance dark_prayer => bittern diving_suit revenge
6/66: salt_water wet_galoshes creaking_hinge no_romance no_grudges asking_price => bittern diving_suit money
6/67: salt_water wet_galoshes creaking_hinge no_romance no_grudges blank_blotter => bittern diving_suit fear
6/68: salt_water wet_galoshes creaking_hinge love_letter => bittern diving_suit love
6/69: salt_water wet_brogues dark_prayer no_romance missing_tonic => teal diving_suit fear
6/70: salt_water wet_brogues dark_prayer no_romance steady_pulses ash => snipe diving_suit revenge
6/71: salt_water wet_brogues dark_prayer no_romance steady_pulses clean_carpet asking_price => teal diving_suit money
6/72: salt_water wet_brogues dark_prayer no_romance steady_pulses clean_carpet blank_blotter => coot diving_suit revenge
6/73: salt_water wet_brogues dark_prayer love_letter => teal diving_suit love
6/74: salt_water wet_brogues no_grudges ash no_romance missing_tonic => snipe diving_suit fear
6/75: salt_water wet_brogues no_grudges ash no_romance steady_pulses => snipe diving_suit money
6/76: salt_water wet_brogues no_grudges ash love_letter => snipe diving_suit love
6/77: salt_water wet_brogues no_grudges clean_carpet no_romance missing_tonic => coot diving_suit fear
6/78: salt_water wet_brogues no_grudges clean_carpet no_romance steady_pulses => coot diving_suit money
6/79: salt_water wet_brogues no_grudges clean_carpet love_letter => coot diving_suit love
6/80: salt_water wet_brogues teal_slips => teal diving_suit revenge
6/81: muddy_water dark_prayer missing_tonic wet_galoshes => bittern otter revenge
6/82: muddy_water dark_prayer missing_tonic wet_brogues => teal otter fear
6/83: muddy_water dark_prayer steady_pulses no_romance silent_night full_larder => snipe otter revenge
6/84: muddy_water dark_prayer steady_pulses no_romance silent_night missing_sardines asking_price => teal otter money
6/85: muddy_water dark_prayer steady_pulses no_romance silent_night missing_sardines blank_blotter => coot otter revenge
6/86: muddy_water dark_prayer steady_pulses no_romance plover_slips => plover otter revenge
6/87: muddy_water dark_prayer steady_pulses love_letter => teal otter love
6/88: muddy_water no_grudges missing_tonic wet_galoshes no_romance silent_night asking_price => bittern otter money
6/89: muddy_water no_grudges missing_tonic wet_galoshes no_romance silent_night blank_blotter => bittern otter fear
6/90: muddy_water no_grudges missing_tonic wet_galoshes no_romance plover_slips => plover otter fear
6/91: muddy_water no_grudges missing_tonic wet_galoshes love_letter => bittern otter love
6/92: muddy_water no_grudges missing_tonic wet_brogues full_larder => snipe otter fear
6/93: muddy_water no_grudges missing_tonic wet_brogues missing_sardines => coot otter fear
6/94: muddy_water no_grudges steady_pulses no_romance silent_night full_larder => snipe otter money
6/95: muddy_water no_grudges steady_pulses no_romance silent_night missing_sardines => coot otter money
6/96: muddy_water no_grudges steady_pulses no_romance plover_slips => plover otter money
6/97: muddy_water no_grudges steady_pulses love_letter silent_night full_larder => snipe otter love
6/98: muddy_water no_grudges steady_pulses love_letter silent_night missing_sardines => coot otter love
6/99: muddy_water no_grudges steady_pulses love_letter plover_slips => plover otter love
6/100: muddy_water teal_slips => teal otter revenge
7/1: dry_boots icy_water dark_prayer glint_of_glass no_romance lantern => coot ice_double revenge
7/2: dry_boots icy_water dark_prayer glint_of_glass no_romance empty_grounds missing_tonic => teal ice_double fear
7/3: dry_boots icy_water dark_prayer glint_of_glass no_romance empty_grounds steady_pulses => teal ice_double money
7/4: dry_boots icy_water dark_prayer glint_of_glass love_letter => teal ice_double love
7/5: dry_boots icy_water dark_prayer bare_face no_romance silent_night => snipe ice_double revenge
7/6: dry_boots icy_water dark_prayer bare_face no_romance plover_slips => plover ice_double revenge
7/7: dry_boots icy_water dark_prayer bare_face heron_slips => heron ice_double revenge
7/8: dry_boots icy_water no_grudges barking_dog no_romance missing_tonic => snipe ice_double fear
7/9: dry_boots icy_water no_grudges barking_dog no_romance steady_pulses ash => snipe ice_double money
7/10: dry_boots icy_water no_grudges barking_dog no_romance steady_pulses clean_carpet => heron ice_double love
7/11: dry_boots icy_water no_grudges barking_dog love_letter => snipe ice_double love
7/12: dry_boots icy_water no_grudges barking_dog heron_slips missing_tonic => heron ice_double fear
7/13: dry_boots icy_water no_grudges barking_dog heron_slips steady_pulses => heron ice_double money
7/14: dry_boots icy_water no_grudges silent_dog lantern no_romance missing_tonic => coot ice_double fear
7/15: dry_boots icy_water no_grudges silent_dog lantern no_romance steady_pulses => coot ice_double money
7/16: dry_boots icy_water no_grudges silent_dog lantern love_letter => coot ice_double love
7/17: dry_boots icy_water no_grudges silent_dog empty_grounds no_romance missing_tonic => plover ice_double fear
7/18: dry_boots icy_water no_grudges silent_dog empty_grounds no_romance steady_pulses => plover ice_double money
7/19: dry_boots icy_water no_grudges silent_dog empty_grounds love_letter => plover ice_double love
7/20: dry_boots icy_water teal_slips => teal ice_double revenge
7/21: dry_boots salt_water dark_prayer glint_of_glass no_romance lantern => coot aquarium revenge
7/22: dry_boots salt_water dark_prayer glint_of_glass no_romance empty_grounds missing_tonic => teal aquarium fear
7/23: dry_boots salt_water dark_prayer glint_of_glass no_romance empty_grounds steady_pulses => teal aquarium money
7/24: dry_boots salt_water dark_prayer glint_of_glass love_letter => teal aquarium love
7/25: dry_boots salt_water dark_prayer bare_face no_romance silent_night => snipe aquarium revenge
7/26: dry_boots salt_water dark_prayer bare_face no_romance plover_slips => plover aquarium revenge
7/27: dry_boots salt_water dark_prayer bare_face heron_slips => heron aquarium revenge
7/28: dry_boots salt_water no_grudges barking_dog no_romance missing_tonic => snipe aquarium fear
7/29: dry_boots salt_water no_grudges barking_dog no_romance steady_pulses full_larder => snipe aquarium money
7/30: dry_boots salt_water no_grudges barking_dog no_romance steady_pulses missing_sardines => heron aquarium love
7/31: dry_boots salt_water no_grudges barking_dog love_letter => snipe aquarium love
7/32: dry_boots salt_water no_grudges barking_dog heron_slips missing_tonic => heron aquarium fear
7/33: dry_boots salt_water no_grudges barking_dog heron_slips steady_pulses => heron aquarium money
7/34: dry_boots salt_water no_grudges silent_dog lantern no_romance missing_tonic => coot aquarium fear
7/35: dry_boots salt_water no_grudges silent_dog lantern no_romance steady_pulses => coot aquarium money
7/36: dry_boots salt_water no_grudges silent_dog lantern love_letter => coot aquarium love
7/37: dry_boots salt_water no_grudges silent_dog empty_grounds no_romance missing_tonic => plover aquarium fear
7/38: dry_boots salt_water no_grudges silent_dog empty_grounds no_romance steady_pulses => plover aquarium money
7/39: dry_boots salt_water no_grudges silent_dog empty_grounds love_letter => plover aquarium love
7/40: dry_boots salt_water teal_slips => teal aquarium revenge
7/41: wet_galoshes silent_night no_romance salt_water dark_prayer => plover diving_suit revenge
7/42: wet_galoshes silent_night no_romance salt_water no_grudges missing_tonic => plover diving_suit fear
7/43: wet_galoshes silent_night no_romance salt_water no_grudges steady_pulses => plover diving_suit money
7/44: wet_galoshes silent_night no_romance muddy_water dark_prayer => plover fishing_rod revenge
7/45: wet_galoshes silent_night no_romance muddy_water no_grudges missing_tonic => plover fishing_rod fear
7/46: wet_galoshes silent_night no_romance muddy_water no_grudges steady_pulses asking_price => plover fishing_rod money
7/47: wet_galoshes silent_night no_romance muddy_water no_grudges steady_pulses blank_blotter => heron otter love
7/48: wet_galoshes silent_night love_letter salt_water => plover diving_suit love
7/49: wet_galoshes silent_night love_letter muddy_water => plover fishing_rod love
7/50: wet_galoshes silent_night heron_slips dark_prayer => heron otter revenge
7/51: wet_galoshes silent_night heron_slips no_grudges missing_tonic => heron otter fear
7/52: wet_galoshes silent_night heron_slips no_grudges steady_pulses => heron otter money
7/53: wet_galoshes creaking_hinge salt_water no_romance => heron diving_suit love
7/54: wet_galoshes creaking_hinge salt_water heron_slips dark_prayer => heron diving_suit revenge
7/55: wet_galoshes creaking_hinge salt_water heron_slips no_grudges missing_tonic => heron diving_suit fear
7/56: wet_galoshes creaking_hinge salt_water heron_slips no_grudges steady_pulses => heron diving_suit money
7/57: wet_galoshes creaking_hinge muddy_water no_romance => heron fishing_rod love
7/58: wet_galoshes creaking_hinge muddy_water heron_slips dark_prayer => heron fishing_rod revenge
7/59: wet_galoshes creaking_hinge muddy_water heron_slips no_grudges missing_tonic => heron fishing_rod fear
7/60: wet_galoshes creaking_hinge muddy_water heron_slips no_grudges steady_pulses => heron fishing_rod money
7/61: wet_galoshes plover_slips no_romance dark_prayer => plover otter revenge
7/62: wet_galoshes plover_slips no_romance no_grudges missing_tonic => plover otter fear
7/63: wet_galoshes plover_slips no_romance no_grudges steady_pulses => plover otter money
7/64: wet_galoshes plover_slips love_letter => plover otter love
7/65: wet_brogues dark_prayer full_larder salt_water no_romance missing_tonic => teal diving_suit fear
7/66: wet_brogues dark_prayer full_larder salt_water no_romance steady_pulses ash => snipe diving_suit revenge
7/67: wet_brogues dark_prayer full_larder salt_water no_romance steady_pulses clean_carpet asking_price => teal diving_suit money
7/68: wet_brogues dark_prayer full_larder salt_water no_romance steady_pulses clean_carpet blank_blotter => coot diving_suit revenge
7/69: wet_brogues dark_prayer full_larder salt_water love_letter => teal diving_suit love
7/70: wet_brogues dark_prayer full_larder muddy_water silent_night => snipe otter revenge
7/71: wet_brogues dark_prayer full_larder muddy_water creaking_hinge => snipe fishing_rod revenge
7/72: wet_brogues dark_prayer missing_sardines silent_night no_romance missing_tonic => teal otter fear
7/73: wet_brogues dark_prayer missing_sardines silent_night no_romance steady_pulses asking_price => teal otter money
7/74: wet_brogues dark_prayer missing_sardines silent_night no_romance steady_pulses blank_blotter => coot otter revenge
7/75: wet_brogues dark_prayer missing_sardines silent_night love_letter => teal otter love
7/76: wet_brogues dark_prayer missing_sardines creaking_hinge no_romance missing_tonic => teal fishing_rod fear
7/77: wet_brogues dark_prayer missing_sardines creaking_hinge no_romance steady_pulses asking_price => teal fishing_rod money
7/78: wet_brogues dark_prayer missing_sardines creaking_hinge no_romance steady_pulses blank_blotter => coot fishing_rod revenge
7/79: wet_brogues dark_prayer missing_sardines creaking_hinge love_letter => teal fishing_rod love
7/80: wet_brogues no_grudges salt_water ash no_romance missing_tonic => snipe diving_suit fear
7/81: wet_brogues no_grudges salt_water ash no_romance steady_pulses => snipe diving_suit money
7/82: wet_brogues no_grudges salt_water ash love_letter => snipe diving_suit love
7/83: wet_brogues no_grudges salt_water clean_carpet no_romance missing_tonic => coot diving_suit fear
7/84: wet_brogues no_grudges salt_water clean_carpet no_romance steady_pulses => coot diving_suit money
7/85: wet_brogues no_grudges salt_water clean_carpet love_letter => coot diving_suit love
7/86: wet_brogues no_grudges muddy_water silent_night full_larder no_romance missing_tonic => snipe otter fear
7/87: wet_brogues no_grudges muddy_water silent_night full_larder no_romance steady_pulses => snipe otter money
7/88: wet_brogues no_grudges muddy_water silent_night full_larder love_letter => snipe otter love
7/89: wet_brogues no_grudges muddy_water silent_night missing_sardines no_romance missing_tonic => coot otter fear
7/90: wet_brogues no_grudges muddy_water silent_night missing_sardines no_romance steady_pulses => coot otter money
7/91: wet_brogues no_grudges muddy_water silent_night missing_sardines love_letter => coot otter love
7/92: wet_brogues no_grudges muddy_water creaking_hinge full_larder no_romance missing_tonic => snipe fishing_rod fear
7/93: wet_brogues no_grudges muddy_water creaking_hinge full_larder no_romance steady_pulses => snipe fishing_rod money
7/94: wet_brogues no_grudges muddy_water creaking_hinge full_larder love_letter => snipe fishing_rod love
7/95: wet_brogues no_grudges muddy_water creaking_hinge missing_sardines no_romance missing_tonic => coot fishing_rod fear
7/96: wet_brogues no_grudges muddy_water creaking_hinge missing_sardines no_romance steady_pulses => coot fishing_rod money
7/97: wet_brogues no_grudges muddy_water creaking_hinge missing_sardines love_letter => coot fishing_rod love
7/98: wet_brogues teal_slips salt_water => teal diving_suit revenge
7/99: wet_brogues teal_slips muddy_water silent_night => teal otter revenge
7/100: wet_brogues teal_slips muddy_water creaking_hinge => teal fishing_rod revenge
8/1: icy_water empty_corridor missing_tonic ash turned_portrait barking_dog => snipe ice_key fear
8/2: icy_water empty_corridor missing_tonic ash turned_portrait silent_dog => bittern ice_key fear
8/3: icy_water empty_corridor missing_tonic ash staring_portrait dark_prayer => bittern ice_key revenge
8/4: icy_water empty_corridor missing_tonic ash staring_portrait no_grudges => bittern ice_key money
8/5: icy_water empty_corridor missing_tonic clean_carpet no_romance lantern => coot ice_key fear
8/6: icy_water empty_corridor missing_tonic clean_carpet no_romance empty_grounds => plover ice_key fear
8/7: icy_water empty_corridor missing_tonic clean_carpet heron_slips => heron ice_key fear
8/8: icy_water empty_corridor steady_pulses dark_prayer barking_dog no_romance => snipe ice_key revenge
8/9: icy_water empty_corridor steady_pulses dark_prayer barking_dog heron_slips => heron ice_key revenge
8/10: icy_water empty_corridor steady_pulses dark_prayer silent_dog lantern => coot ice_key revenge
8/11: icy_water empty_corridor steady_pulses dark_prayer silent_dog empty_grounds => plover ice_key revenge
8/12: icy_water empty_corridor steady_pulses no_grudges barking_dog no_romance => snipe ice_key money
8/13: icy_water empty_corridor steady_pulses no_grudges barking_dog heron_slips => heron ice_key money
8/14: icy_water empty_corridor steady_pulses no_grudges silent_dog lantern => coot ice_key money
8/15: icy_water empty_corridor steady_pulses no_grudges silent_dog empty_grounds => plover ice_key money
8/16: icy_water glint_of_glass lantern dark_prayer => coot ice_double revenge
8/17: icy_water glint_of_glass lantern no_grudges missing_tonic => coot ice_double fear
8/18: icy_water glint_of_glass lantern no_grudges steady_pulses => coot ice_double money
8/19: icy_water glint_of_glass empty_grounds dark_prayer => bittern ice_double revenge
8/20: icy_water glint_of_glass empty_grounds no_grudges asking_price => bittern ice_double money
8/21: icy_water glint_of_glass empty_grounds no_grudges blank_blotter => bittern ice_double fear
8/22: icy_water bare_face no_romance silent_night dark_prayer => snipe ice_double revenge
8/23: icy_water bare_face no_romance silent_night no_grudges missing_tonic => snipe ice_double fear
8/24: icy_water bare_face no_romance silent_night no_grudges steady_pulses => snipe ice_double money
8/25: icy_water bare_face no_romance plover_slips dark_prayer => plover ice_double revenge
8/26: icy_water bare_face no_romance plover_slips no_grudges missing_tonic => plover ice_double fear
8/27: icy_water bare_face no_romance plover_slips no_grudges steady_pulses => plover ice_double money
8/28: icy_water bare_face heron_slips dark_prayer => heron ice_double revenge
8/29: icy_water bare_face heron_slips no_grudges missing_tonic => heron ice_double fear
8/30: icy_water bare_face heron_slips no_grudges steady_pulses => heron ice_double money
8/31: salt_water dry_boots missing_tonic ash turned_portrait full_larder => snipe aquarium fear
8/32: salt_water dry_boots missing_tonic ash turned_portrait missing_sardines => bittern aquarium fear
8/33: salt_water dry_boots missing_tonic ash staring_portrait dark_prayer => bittern aquarium revenge
8/34: salt_water dry_boots missing_tonic ash staring_portrait no_grudges => bittern aquarium money
8/35: salt_water dry_boots missing_tonic clean_carpet no_romance lantern => coot aquarium fear
8/36: salt_water dry_boots missing_tonic clean_carpet no_romance empty_grounds => plover aquarium fear
8/37: salt_water dry_boots missing_tonic clean_carpet heron_slips => heron aquarium fear
8/38: salt_water dry_boots steady_pulses dark_prayer barking_dog no_romance => snipe aquarium revenge
8/39: salt_water dry_boots steady_pulses dark_prayer barking_dog heron_slips => heron aquarium revenge
8/40: salt_water dry_boots steady_pulses dark_prayer silent_dog lantern => coot aquarium revenge
8/41: salt_water dry_boots steady_pulses dark_prayer silent_dog empty_grounds => plover aquarium revenge
8/42: salt_water dry_boots steady_pulses no_grudges barking_dog no_romance => snipe aquarium money
8/43: salt_water dry_boots steady_pulses no_grudges barking_dog heron_slips => heron aquarium money
8/44: salt_water dry_boots steady_pulses no_grudges silent_dog lantern => coot aquarium money
8/45: salt_water dry_boots steady_pulses no_grudges silent_dog empty_grounds => plover aquarium money
8/46: salt_water wet_galoshes missing_tonic ash dark_prayer => bittern diving_suit revenge
8/47: salt_water wet_galoshes missing_tonic ash no_grudges asking_price => bittern diving_suit money
8/48: salt_water wet_galoshes missing_tonic ash no_grudges blank_blotter => bittern diving_suit fear
8/49: salt_water wet_galoshes missing_tonic clean_carpet no_romance => plover diving_suit fear
8/50: salt_water wet_galoshes missing_tonic clean_carpet heron_slips => heron diving_suit fear
8/51: salt_water wet_galoshes steady_pulses no_romance dark_prayer => plover diving_suit revenge
8/52: salt_water wet_galoshes steady_pulses no_romance no_grudges => plover diving_suit money
8/53: salt_water wet_galoshes steady_pulses heron_slips dark_prayer => heron diving_suit revenge
8/54: salt_water wet_galoshes steady_pulses heron_slips no_grudges => heron diving_suit money
8/55: salt_water wet_brogues ash dark_prayer => snipe diving_suit revenge
8/56: salt_water wet_brogues ash no_grudges missing_tonic => snipe diving_suit fear
8/57: salt_water wet_brogues ash no_grudges steady_pulses => snipe diving_suit money
8/58: salt_water wet_brogues clean_carpet dark_prayer => coot diving_suit revenge
8/59: salt_water wet_brogues clean_carpet no_grudges missing_tonic => coot diving_suit fear
8/60: salt_water wet_brogues clean_carpet no_grudges steady_pulses => coot diving_suit money
8/61: muddy_water missing_tonic wet_galoshes no_romance dark_prayer => bittern otter revenge
8/62: muddy_water missing_tonic wet_galoshes no_romance no_grudges silent_night asking_price => bittern otter money
8/63: muddy_water missing_tonic wet_galoshes no_romance no_grudges silent_night blank_blotter => bittern otter fear
8/64: muddy_water missing_tonic wet_galoshes no_romance no_grudges plover_slips => plover otter fear
8/65: muddy_water missing_tonic wet_galoshes heron_slips => heron otter fear
8/66: muddy_water missing_tonic wet_brogues full_larder => snipe otter fear
8/67: muddy_water missing_tonic wet_brogues missing_sardines => coot otter fear
8/68: muddy_water steady_pulses dark_prayer wet_galoshes no_romance => plover otter revenge
8/69: muddy_water steady_pulses dark_prayer wet_galoshes heron_slips => heron otter revenge
8/70: muddy_water steady_pulses dark_prayer wet_brogues full_larder => snipe otter revenge
8/71: muddy_water steady_pulses dark_prayer wet_brogues missing_sardines => coot otter revenge
8/72: muddy_water steady_pulses no_grudges wet_galoshes no_romance => plover otter money
8/73: muddy_water steady_pulses no_grudges wet_galoshes heron_slips => heron otter money
8/74: muddy_water steady_pulses no_grudges wet_brogues full_larder => snipe otter money
8/75: muddy_water steady_pulses no_grudges wet_brogues missing_sardines => coot otter money
