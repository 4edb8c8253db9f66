label = {name}
label = {company}
label = {street} {apartment}
label = {town} {region}  {postal code}
capitals = town, region, postal code
caption town = City
caption region = Province
postal codes = A9A 9A9
phone prefix = +1
house number = first
street words = Street/St/Str, Avenue/Ave/Av, Road/Rd, Drive/Dr, Lane/Ln, Court/Ct, Place/Pl
street words = Boulevard/Blvd, Terrace/Ter/Tce, Square/Sq, Crescent/Cres, Circle/Cir, Way
street words = Highway/Hwy, Parkway/Pkwy, Trail/Trl, Rue, Chemin/Ch, Box
apartment prefix = Apt
apartment words = Apartment/Apt, Appartement/App, Suite/Ste, Unit, Room/Rm, Bureau, Number/No
directions = North/N, South/S, East/E, West/W
directions = Northeast/NE, Northwest/NW, Southeast/SE, Southwest/SW
floor words = Floor/Flr/Fl, Level/Lvl, Building/Bldg, Block, Basement/Bsmt, Penthouse/PH
floor words = Ground, Top, Upper, Lower, Front, Rear, Left, Right
abbreviations = Saint/St, Mount/Mt, Fort/Ft, Heights/Hts, Centre/Center/Ctr
regions = Alberta/AB, British Columbia/BC, Manitoba/MB, New Brunswick/NB, Nova Scotia/NS
regions = Newfoundland and Labrador/NL, Northwest Territories/NT, Nunavut/NU, Ontario/ON
regions = Prince Edward Island/PE, Québec/QC, Saskatchewan/SK, Yukon/YT
