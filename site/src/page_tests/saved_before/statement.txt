Warranty claim to Falkenrath Autoteile GmbH

Claim number: 2027-001
Sent on: 1 Mar 2027
Garage: Kfz-Werkstatt Sommer, Köln
Job card: B-1
Repair date: 25 Nov 2026
Registration: K-MS 2041
Model: Havelwerk Kranich estate
Engine: D20, 2.0 diesel
Build date: 12 Apr 2016

1. Water pump: accepted
WP-2041 was fitted on 17 Jun 2025 at 118,400 km, and failed on 23 Nov 2026 at 152,900 km. It was replaced by WP-2186. Fault: Coolant leaking from the shaft seal

2. Thermostat: accepted
TH-3105 was fitted on 17 Jun 2025 at 118,400 km, and failed on 23 Nov 2026 at 152,900 km. It was replaced by TH-3220. Fault: Stuck open

1. Water pump WP-2186: €84.60 of €84.60
1. Labor at €90.00 an hour: €300.00 of €337.50 (200 min allowed of 225 min)
2. Thermostat TH-3220: €38.90 of €38.90
2. Labor at €90.00 an hour: €45.00 of €150.00 (30 min allowed of 100 min)
Total: €468.50 of €611.00 (230 min allowed of 325 min)

Water pump: Over the standard time, −25 min, −€37.50
225 min were booked, and the standard for the steps done is 200 min.

Thermostat: Labor claimed twice, −70 min, −€105.00
Already paid with the water pump: pressure-test the cooling system (10 min), raise the car (10 min), drain the coolant (15 min), refill and bleed the coolant (20 min), road test (15 min). That leaves 30 min.
