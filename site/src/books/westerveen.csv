kind,book,page,date,place,name,sex,age,father,father_age,mother,mother_age,spouse,spouse_age,spouse_father,spouse_mother,note
marriage,Marriages I,3,1812-05-03,Westerveen,Jan Visser,m,28,Pieter Visser,,Anna Bakker,,Maria de Boer,24,Cornelis de Boer,Grietje Smit,The groom is a peat skipper. The bride cannot write.
birth,Births I,14,1813-03-09,Westerveen,Pieter Visser,m,,Jan Visser,29,Maria de Boer,,,,,,
death,Deaths I,9,1813-11-20,Westerveen,Pieter Visscher,m,61,,,,,Anna Bakker,,,,Declared by two sons.
marriage,Marriages I,11,1814-04-24,Westerveen,Cornelis Visser,m,27,late Pieter Visser,,Anna Bakker,,Anna Smit,23,Jan Smit,Maria Mulder,The groom is a miller's hand.
death,Deaths I,15,1814-08-02,Westerveen,Pieter Visser,m,1,Jan Visser,,Maria de Boer,,,,,,
birth,Births I,31,1815-06-17,Westerveen,Pieter Visser,m,,Johannes Visser,31,Maria de Boer,,,,,,The father is a peat skipper.
birth,Births I,38,1816-01-28,Westerveen,Pieter Visser,m,,Kornelis Visser,28,Anna Smit,,,,,,Born at the mill house.
birth,Births I,57,1818-10-05,Westerveen,Anna Visser,f,,Jan Visser,34,Maria de Boer,,,,,,
birth,Births I,62,1819-02-14,Westerveen,Anna Visser,f,,Cornelis Visser,32,Anna Smid,,,,,,Born at the mill house.
death,Deaths I,48,1821-01-30,Westerveen,Maria de Boer,f,35,Cornelis de Boer,,late Grietje Smit,,Jan Visser,,,,
marriage,Marriages I,52,1823-09-14,Westerveen,Jan Visser,m,39,late Pieter Visser,,Anna Bakker,,Maria Dekker,28,late Hendrik Dekker,Anna de Boer,The groom is a widower.
birth,Births II,8,1825-04-11,Westerveen,Jan Visser,m,,Jan Visser,40,Maria Dekker,,,,,,
death,Deaths II,27,1839-12-06,Oosterdiep,Anna Visser,f,20,,,,,,,,,A maidservant from Westerveen who fell through the ice. Her employer did not know her parents.
marriage,Marriages II,19,1840-05-10,Westerveen,Pieter Visscher,m,25,Jan Visscher,,late Maria de Boer,,Grietje Smit,22,Hendrik Smit,Maria Bakker,The groom is a peat skipper.
birth,Births III,4,1841-07-22,Westerveen,Jan Visser,m,,Pieter Visser,26,Grietje Smit,,,,,,
marriage,Marriages II,26,1841-10-03,Westerveen,Jan Smit,m,26,Hendrik Smit,,Maria Bakker,,Anna Visser,22,Jan Visser,late Maria de Boer,The groom is a baker.
marriage,Marriages II,31,1842-06-12,Westerveen,Petrus Visser,m,26,Cornelis Visser,,Anna Smit,,Maria de Boer,23,Hendrik de Boer,Anna Mulder,The groom is a miller.
birth,Births III,22,1843-08-30,Westerveen,Cornelis Visser,m,,Pieter Visser,27,Maria de Boer,,,,,,Born at the mill house.
birth,Births III,40,1845-03-19,Westerveen,Anna Smit,f,,Jan Smit,29,Anna Visser,,,,,,
death,Deaths II,88,1849-07,Oosterdiep,Pieter Visser,m,33,,,,,,,,,A miller who died of cholera. The day is lost under a blot.
death,Deaths III,6,1851-02-08,Westerveen,Johannes Visser,m,66,late Pieter Visser,,late Anna Bakker,,Maria Dekker,,,,
marriage,Marriages III,44,1866-04-29,Westerveen,Jan Visser,m,24,Pieter Visser,50,Grietje Smit,,Anna Smit,21,Jan Smit,Anna Visser,The couple are first cousins.
birth,Births IV,71,1868-09-13,Westerveen,Pieter Visser,m,,Jan Visser,27,Anna Smit,,,,,,
death,Deaths IV,12,1871-03-25,Westerveen,Pieter Visser,m,55,,,,,Grietje Smit,,,,Declared by his son Jan.
birth,Births III,37,1845-01-06,Oosterdiep,Hendrik Smit,m,,Jan Smit,31,Anna Visser,,,,,,The father is a shepherd who has never left Oosterdiep.
marriage,Marriages II,77,1850-05-19,Oosterdiep,Jan Visser,m,25,Jan Visser,,Maria Mulder,,Grietje Bakker,22,Pieter Bakker,Anna Dekker,The groom is a sailor who was born in Oosterdiep.
death,Deaths III,19,1853-10-27,Oosterdiep,Jan Visser,m,28,,,,,,,,,A sailor who was found drowned. Nobody came to name his family.
