also called = Magyarország
label = {name}
label = {company}
label = {town}
label = {street} {apartment}
label = {postal code}
postal codes = 9999, H-9999
phone prefix = +36
house number = last
street words = utca/u, út, tér, körút/krt, köz, Pf
apartment words = lakás, ajtó
floor words = emelet/em, földszint/fszt, épület/ép
