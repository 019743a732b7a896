parent,child
Aldric,Berengar
Aldric,Brenna
Maud,Berengar
Maud,Brenna
Berengar,Cedric
Brenna,Corvin the Bold
Cedric,Dagny
Corvin the Bold,Éowyn
