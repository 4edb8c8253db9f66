Afghanistan, Albania, Algeria, Andorra, Angola, Antigua and Barbuda/Antigua, Argentina, Armenia
Aruba, Australia, Austria, Azerbaijan, Bahamas, Bahrain, Bangladesh, Barbados, Belarus, Belgium
Belize, Benin, Bermuda, Bhutan, Bolivia, Bosnia and Herzegovina/Bosnia, Botswana, Brazil
British Virgin Islands, Brunei/Brunei Darussalam, Bulgaria, Burkina Faso, Burundi, Cambodia
Cameroon, Canada, Cape Verde/Cabo Verde, Cayman Islands, Central African Republic, Chad, Chile
China/People's Republic of China, Colombia, Comoros
Congo/Republic of the Congo/Republic of Congo/Congo-Brazzaville, Cook Islands, Costa Rica, Croatia
Cuba, Curaçao, Cyprus, Czech Republic/Czechia
Democratic Republic of the Congo/Democratic Republic of Congo/DR Congo/Congo-Kinshasa, Denmark
Djibouti, Dominica, Dominican Republic, East Timor/Timor-Leste, Ecuador, Egypt, El Salvador
Equatorial Guinea, Eritrea, Estonia, Eswatini/Swaziland, Ethiopia, Faroe Islands, Fiji, Finland
France, French Polynesia, Gabon, Gambia, Georgia, Germany, Ghana, Gibraltar, Greece, Greenland
Grenada, Guatemala, Guinea, Guinea-Bissau, Guyana, Haiti, Honduras, Hong Kong, Hungary, Iceland
India, Indonesia, Iran, Iraq, Ireland/Republic of Ireland, Israel, Italy, Ivory Coast/Côte d'Ivoire
Jamaica, Japan, Jordan, Kazakhstan, Kenya, Kiribati, Kosovo, Kuwait, Kyrgyzstan, Laos, Latvia
Lebanon, Lesotho, Liberia, Libya, Liechtenstein, Lithuania, Luxembourg, Macau/Macao, Madagascar
Malawi, Malaysia, Maldives, Mali, Malta, Marshall Islands, Mauritania, Mauritius, Mexico
Micronesia/Federated States of Micronesia, Moldova, Monaco, Mongolia, Montenegro, Morocco
Mozambique, Myanmar/Burma, Namibia, Nauru, Nepal, Netherlands/Holland, New Caledonia, New Zealand
Nicaragua, Niger, Nigeria, Niue, North Korea, North Macedonia/Macedonia, Norway, Oman, Pakistan
Palau, Palestine, Panama, Papua New Guinea, Paraguay, Peru, Philippines, Poland, Portugal, Qatar
Romania, Russia/Russian Federation, Rwanda, Saint Kitts and Nevis, Saint Lucia
Saint Vincent and the Grenadines, Samoa, San Marino, São Tomé and Príncipe, Saudi Arabia, Senegal
Serbia, Seychelles, Sierra Leone, Singapore, Slovakia/Slovak Republic, Slovenia, Solomon Islands
Somalia, South Africa, South Korea/Korea/Republic of Korea, South Sudan, Spain, Sri Lanka, Sudan
Suriname, Sweden, Switzerland, Syria, Taiwan, Tajikistan, Tanzania, Thailand, Togo, Tonga
Trinidad and Tobago, Tunisia, Turkey/Türkiye, Turkmenistan, Tuvalu, Uganda, Ukraine
United Arab Emirates/UAE
United Kingdom/UK/Great Britain/Britain/England/Scotland/Wales/Northern Ireland
United States/United States of America/USA/US/America, Uruguay, Uzbekistan, Vanuatu
Vatican City/Vatican/Holy See, Venezuela, Vietnam, Yemen, Zambia, Zimbabwe
