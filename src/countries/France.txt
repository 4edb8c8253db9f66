label = {company}
label = {name}
label = {apartment}
label = {street}
label = {district}
label = {postal code} {town}
capitals = town
postal codes = 99999, F-99999
phone prefix = +33
house number = first
street words = Rue/R, Avenue/Av/Ave, Boulevard/Bd/Boul, Place/Pl, Chemin/Ch, Impasse/Imp
street words = Allée, Quai, Route/Rte, Cours, BP
apartment prefix = Appt
apartment words = Appartement/Appt/App/Apt, Porte, Bureau
floor words = Étage, Bâtiment/Bât, Escalier/Esc, RDC, gauche, droite
abbreviations = Saint/St, Sainte/Ste, Général/Gal, Faubourg/Fbg
