also called = United States of America, USA, US
label = {name}
label = {company}
label = {street} {apartment}
label = {town}, {region} {postal code}
capitals = region
caption town = City
caption region = State
caption postal code = ZIP code
postal codes = 99999, 99999-9999
phone prefix = +1
house number = first
street words = Street/St/Str, Avenue/Ave/Av, Road/Rd, Drive/Dr, Lane/Ln, Court/Ct, Place/Pl
street words = Boulevard/Blvd, Terrace/Ter/Tce, Square/Sq, Crescent/Cres, Circle/Cir, Way
street words = Highway/Hwy, Parkway/Pkwy, Trail/Trl, Plaza/Plz, Alley, Loop, Pike, Route/Rte, RR, Box
apartment prefix = Apt
apartment words = Apartment/Apt, Suite/Ste, Unit, Flat, Room/Rm, Lot, Number/No
directions = North/N, South/S, East/E, West/W
directions = Northeast/NE, Northwest/NW, Southeast/SE, Southwest/SW
floor words = Floor/Flr/Fl, Level/Lvl, Building/Bldg, Block, Basement/Bsmt, Penthouse/PH
floor words = Ground, Top, Upper, Lower, Front, Rear, Left, Right
abbreviations = Saint/St, Mount/Mt, Fort/Ft, Heights/Hts, Centre/Center/Ctr
regions = Alabama/AL, Alaska/AK, Arizona/AZ/Ariz, Arkansas/AR, California/CA/Calif, Colorado/CO/Colo
regions = Connecticut/CT/Conn, Delaware/DE, District of Columbia/DC, Florida/FL/Fla, Georgia/GA
regions = Hawaii/HI, Idaho/ID, Illinois/IL/Ill, Indiana/IN, Iowa/IA, Kansas/KS, Kentucky/KY
regions = Louisiana/LA, Maine/ME, Maryland/MD, Massachusetts/MA/Mass, Michigan/MI/Mich, Minnesota/MN/Minn
regions = Mississippi/MS, Missouri/MO, Montana/MT, Nebraska/NE, Nevada/NV, New Hampshire/NH
regions = New Jersey/NJ, New Mexico/NM, New York/NY, North Carolina/NC, North Dakota/ND
regions = Ohio/OH, Oklahoma/OK, Oregon/OR, Pennsylvania/PA/Penn, Puerto Rico/PR, Rhode Island/RI
regions = South Carolina/SC, South Dakota/SD, Tennessee/TN/Tenn, Texas/TX/Tex, Utah/UT, Vermont/VT
regions = Virginia/VA, Washington/WA/Wash, West Virginia/WV, Wisconsin/WI/Wis, Wyoming/WY
