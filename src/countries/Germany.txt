also called = Deutschland
label = {company}
label = {name}
label = {district}
label = {street} // {apartment}
label = {postal code} {town}
postal codes = 99999, D-99999
phone prefix = +49
house number = last
street words = Postfach
street endings = Straße/Str, Platz/Pl, Weg, Allee, Gasse, Damm, Ring, Ufer, Markt
apartment prefix = Whg.
apartment words = Wohnung/Whg, Appartement/App/Apt, Zimmer/Zi
floor words = Obergeschoss/OG, Erdgeschoss/EG, Dachgeschoss/DG, Etage, Stock, Aufgang
floor words = Vorderhaus/VH, Hinterhaus/HH, links/li, rechts/re, Mitte
abbreviations = Sankt/St, Doktor/Dr
