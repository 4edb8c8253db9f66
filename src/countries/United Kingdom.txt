also called = UK, GB, Great Britain, England, Scotland, Wales, Northern Ireland
label = {name}
label = {company}
label = {apartment}
label = {street}
label = {district}
label = {town}
label = {region}
label = {postal code}
capitals = town, postal code
caption company = Company/house
caption apartment = Flat
caption district = Locality
caption region = County
caption postal code = Postcode
postal codes = A9 9AA, A99 9AA, A9A 9AA, AA9 9AA, AA99 9AA, AA9A 9AA
phone prefix = +44
house number = first
street words = Street/St/Str, Avenue/Ave/Av, Road/Rd, Drive/Dr, Lane/Ln, Court/Ct, Place/Pl
street words = Boulevard/Blvd, Terrace/Ter/Tce, Square/Sq, Crescent/Cres, Circle/Cir, Way
street words = Highway/Hwy, Parkway/Pkwy, Close/Cl, Gardens/Gdns, Grove, Mews, Row, Walk, Box
apartment prefix = Flat
apartment words = Flat, Apartment/Apt, Suite, Unit, Room/Rm
directions = North/N, South/S, East/E, West/W
directions = Northeast/NE, Northwest/NW, Southeast/SE, Southwest/SW
floor words = Floor/Flr/Fl, Level/Lvl, Building/Bldg, Block, Basement/Bsmt, Penthouse/PH
floor words = Ground, Top, Upper, Lower, Front, Rear, Left, Right
abbreviations = Saint/St, Mount/Mt, Fort/Ft, Heights/Hts, Centre/Center/Ctr
regions = Bedfordshire/Beds, Berkshire/Berks, Buckinghamshire/Bucks, Cambridgeshire/Cambs
regions = Cheshire, Cornwall, Cumbria, Derbyshire, Devon, Dorset, East Sussex, Essex, Fife
regions = Gloucestershire/Glos, Hampshire/Hants, Hertfordshire/Herts, Kent, Lancashire/Lancs
regions = Leicestershire/Leics, Lincolnshire/Lincs, Merseyside, Norfolk, North Yorkshire
regions = Northamptonshire/Northants, Nottinghamshire/Notts, Oxfordshire/Oxon, Shropshire
regions = Somerset, South Yorkshire, Staffordshire/Staffs, Suffolk, Surrey, Warwickshire
regions = West Midlands, West Sussex, West Yorkshire, Wiltshire/Wilts, Worcestershire/Worcs
