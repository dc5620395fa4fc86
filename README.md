# Sensors That Change Homes

An HTTP service on Postgres that attributes late-arriving temperature readings to the right room
and household, as devices are moved, replaced and resold.
