label = {name}
label = {company}
label = {apartment}, {street}
label = {town} {region} {postal code}
capitals = town, region
caption apartment = Unit
caption town = Suburb
caption region = State
caption postal code = Postcode
postal codes = 9999
phone prefix = +61
house number = first
street words = Street/St/Str, Avenue/Ave/Av, Road/Rd, Drive/Dr, Lane/Ln, Court/Ct, Place/Pl
street words = Boulevard/Blvd, Terrace/Ter/Tce, Square/Sq, Crescent/Cres, Circle/Cir, Way
street words = Highway/Hwy, Parkway/Pkwy, Close/Cl, Parade/Pde, Circuit/Cct, Grove, Box
apartment prefix = Unit
apartment words = Unit, Flat, Apartment/Apt, Suite, Shop, Room/Rm
directions = North/N, South/S, East/E, West/W
directions = Northeast/NE, Northwest/NW, Southeast/SE, Southwest/SW
floor words = Floor/Flr/Fl, Level/Lvl, Building/Bldg, Block, Basement/Bsmt, Penthouse/PH
floor words = Ground, Top, Upper, Lower, Front, Rear, Left, Right
abbreviations = Saint/St, Mount/Mt, Fort/Ft, Heights/Hts, Centre/Center/Ctr
regions = Australian Capital Territory/ACT, New South Wales/NSW, Northern Territory/NT
regions = Queensland/QLD, South Australia/SA, Tasmania/TAS, Victoria/VIC, Western Australia/WA
