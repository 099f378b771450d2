ARSON;35
CANOE;60
CAROL;60
ENSUE;45
FLEET;60
NOOSE;30
ROUSE;50
SCARF;60
SCENT;60
TENET;50
