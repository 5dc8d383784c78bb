# Quakes Above the Noise

An HTTP service that works out a planetary lander's quake rates from only the hours when a quake of each size could have been heard.
