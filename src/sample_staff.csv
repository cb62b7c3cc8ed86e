Name,Floor,Department,Phone
Amara Okafor,Ground floor,Reception,07700 900101
Tom Whitlock,Ground floor,Reception,07700 900102
Dev Patel,Ground floor,Facilities,07700 900103
Gráinne Doyle,Ground floor,Facilities,07700 900104
Luis Herrera,Ground floor,Facilities,07700 900105
Mei Tanaka,Ground floor,Kitchen,07700 900106
Oskar Lind,Ground floor,Kitchen,07700 900107
Bea Costa,First floor,Sales,07700 900108
Callum Reid,First floor,Sales,07700 900109
Fatima Noor,First floor,Sales,07700 900110
Jonas Weber,First floor,Sales,07700 900111
Priya Raman,First floor,Sales,07700 900112
Hana Novák,First floor,Support,07700 900113
Isaac Mensah,First floor,Support,07700 900114
Ruth Adler,First floor,Support,07700 900115
Sam Taylor,First floor,Support,07700 900116
Chen Wei,Second floor,Engineering,07700 900117
Elena Petrova,Second floor,Engineering,07700 900118
Kwame Boateng,Second floor,Engineering,07700 900119
Noor Haddad,Second floor,Engineering,07700 900120
Sam Taylor,Second floor,Engineering,07700 900121
Viktor Szabo,Second floor,Engineering,07700 900122
Yuki Mori,Second floor,Engineering,07700 900123
Zoë Laurent,Second floor,Design,07700 900124
Marco Bianchi,Second floor,Design,07700 900125
Wanjiru Kamau,Second floor,Design,07700 900126
Anders Holm,Third floor,Finance,07700 900127
Dina Farouk,Third floor,Finance,07700 900128
Quentin Marsh,Third floor,Finance,07700 900129
Uma Iyer,Third floor,Finance,07700 900130
Helen Pryce,Third floor,Legal,07700 900131
Rafael Souza,Third floor,Legal,07700 900132
