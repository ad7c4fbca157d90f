# Turning the Pages

Animates a book of drawn pages being opened, leafed through and riffled.
