also called = The Netherlands, Nederland, Holland
label = {company}
label = {name}
label = {street} {apartment}
label = {postal code}  {town}
capitals = town, postal code
caption postal code = Postcode
postal codes = 9999 AA
phone prefix = +31
house number = last
street words = Postbus
street endings = Straat/Str, Gracht/Gr, Laan, Plein, Weg, Kade, Singel, Dijk
apartment prefix = App.
apartment words = Appartement/App/Apt, Kamer, Unit
floor words = Etage, Verdieping, hoog, links, rechts
abbreviations = Sint/St, Burgemeester/Burg, van/v
