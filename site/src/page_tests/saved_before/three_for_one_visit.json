{"files":[{"id":1,"form":{"garage":"Kfz-Werkstatt Sommer, Köln","job_card":"B-1","repaired_on":"2026-11-25","plate":"K-MS 2041","model":"kranich","engine":"d20","built_on":"2016-04-12","entries":[{"id":1,"old_part":"WP-2041","new_part":"WP-2186","fault":"Coolant leaking from the shaft seal","fitted_on":"2025-06-17","fitted_km":"118,400","failed_on":"2026-11-23","failed_km":"152,900","minutes":"225","skipped":[]},{"id":2,"old_part":"TH-3105","new_part":"TH-3220","fault":"Stuck open","fitted_on":"2025-06-17","fitted_km":"118,400","failed_on":"2026-11-23","failed_km":"152,900","minutes":"100","skipped":[]}],"next_id":3},"sent":{"stamp":{"number":{"year":2027,"serial":1},"sent_on":"2027-03-01"},"sheet":{"asked":611.00,"due":468.50,"minutes_allowed":230,"facts":[{"label":"Garage","value":"Kfz-Werkstatt Sommer, Köln"},{"label":"Job card","value":"B-1"},{"label":"Repair date","value":"25 Nov 2026"},{"label":"Registration","value":"K-MS 2041"},{"label":"Model","value":"Havelwerk Kranich estate"},{"label":"Engine","value":"D20, 2.0 diesel"},{"label":"Build date","value":"12 Apr 2016"}],"repairs":[{"heading":"1. Water pump: accepted","history":"WP-2041 was fitted on 17 Jun 2025 at 118,400 km, and failed on 23 Nov 2026 at 152,900 km. It was replaced by WP-2186. Fault: Coolant leaking from the shaft seal"},{"heading":"2. Thermostat: accepted","history":"TH-3105 was fitted on 17 Jun 2025 at 118,400 km, and failed on 23 Nov 2026 at 152,900 km. It was replaced by TH-3220. Fault: Stuck open"}],"lines":[{"item":"1. Water pump WP-2186","booked":"","allowed":"","claimed":"€84.60","paid":"€84.60"},{"item":"1. Labor at €90.00 an hour","booked":"225 min","allowed":"200 min","claimed":"€337.50","paid":"€300.00"},{"item":"2. Thermostat TH-3220","booked":"","allowed":"","claimed":"€38.90","paid":"€38.90"},{"item":"2. Labor at €90.00 an hour","booked":"100 min","allowed":"30 min","claimed":"€150.00","paid":"€45.00"},{"item":"Total","booked":"325 min","allowed":"230 min","claimed":"€611.00","paid":"€468.50"}],"cuts":[{"part":"Water pump","cause":"over_standard","minutes":25,"amount":37.50,"reasons":["225 min were booked, and the standard for the steps done is 200 min."]},{"part":"Thermostat","cause":"shared","minutes":70,"amount":105.00,"reasons":["Already paid with the water pump: pressure-test the cooling system (10 min), raise the car (10 min), drain the coolant (15 min), refill and bleed the coolant (20 min), road test (15 min). That leaves 30 min."]}],"labor":{"payees":[{"part":"Water pump","allowed":200},{"part":"Thermostat","allowed":30}],"steps":[{"label":"Pressure-test the cooling system","standard":10,"is_shared":true,"shares":[{"paid":10},"paid_elsewhere"]},{"label":"Raise the car","standard":10,"is_shared":true,"shares":[{"paid":10},"paid_elsewhere"]},{"label":"Drain the coolant","standard":15,"is_shared":true,"shares":[{"paid":15},"paid_elsewhere"]},{"label":"Intake duct off and on","standard":10,"is_shared":false,"shares":["not_done",{"paid":10}]},{"label":"Drive belt off and on","standard":15,"is_shared":false,"shares":[{"paid":15},"not_done"]},{"label":"Engine mount off and on","standard":25,"is_shared":false,"shares":[{"paid":25},"not_done"]},{"label":"Timing cover off and on","standard":20,"is_shared":false,"shares":[{"paid":20},"not_done"]},{"label":"Timing belt off and on","standard":40,"is_shared":false,"shares":[{"paid":40},"not_done"]},{"label":"Swap the water pump","standard":30,"is_shared":false,"shares":[{"paid":30},"not_done"]},{"label":"Swap the thermostat","standard":20,"is_shared":false,"shares":["not_done",{"paid":20}]},{"label":"Refill and bleed the coolant","standard":20,"is_shared":true,"shares":[{"paid":20},"paid_elsewhere"]},{"label":"Road test","standard":15,"is_shared":true,"shares":[{"paid":15},"paid_elsewhere"]}],"standard":230}},"parts":[{"number":{"year":2027,"serial":1},"kind":"water_pump","fitted_on":"2025-06-17","repaired_on":"2026-11-25"},{"number":{"year":2027,"serial":1},"kind":"thermostat","fitted_on":"2025-06-17","repaired_on":"2026-11-25"}],"notes":[],"written_off":0.00}},{"id":2,"form":{"garage":"Kfz-Werkstatt Sommer, Köln","job_card":"B-1","repaired_on":"2026-11-25","plate":"K.MS 2041","model":"kranich","engine":"d20","built_on":"2016-04-12","entries":[{"id":1,"old_part":"WP-2041","new_part":"WP-2186","fault":"Coolant leaking from the shaft seal","fitted_on":"2025-06-17","fitted_km":"118,400","failed_on":"2026-11-23","failed_km":"152,900","minutes":"225","skipped":[]},{"id":2,"old_part":"TH-3105","new_part":"TH-3220","fault":"Stuck open","fitted_on":"2025-06-17","fitted_km":"118,400","failed_on":"2026-11-23","failed_km":"152,900","minutes":"100","skipped":[]}],"next_id":3},"sent":{"stamp":{"number":{"year":2027,"serial":2},"sent_on":"2027-03-01"},"sheet":{"asked":611.00,"due":468.50,"minutes_allowed":230,"facts":[{"label":"Garage","value":"Kfz-Werkstatt Sommer, Köln"},{"label":"Job card","value":"B-1"},{"label":"Repair date","value":"25 Nov 2026"},{"label":"Registration","value":"K.MS 2041"},{"label":"Model","value":"Havelwerk Kranich estate"},{"label":"Engine","value":"D20, 2.0 diesel"},{"label":"Build date","value":"12 Apr 2016"}],"repairs":[{"heading":"1. Water pump: accepted","history":"WP-2041 was fitted on 17 Jun 2025 at 118,400 km, and failed on 23 Nov 2026 at 152,900 km. It was replaced by WP-2186. Fault: Coolant leaking from the shaft seal"},{"heading":"2. Thermostat: accepted","history":"TH-3105 was fitted on 17 Jun 2025 at 118,400 km, and failed on 23 Nov 2026 at 152,900 km. It was replaced by TH-3220. Fault: Stuck open"}],"lines":[{"item":"1. Water pump WP-2186","booked":"","allowed":"","claimed":"€84.60","paid":"€84.60"},{"item":"1. Labor at €90.00 an hour","booked":"225 min","allowed":"200 min","claimed":"€337.50","paid":"€300.00"},{"item":"2. Thermostat TH-3220","booked":"","allowed":"","claimed":"€38.90","paid":"€38.90"},{"item":"2. Labor at €90.00 an hour","booked":"100 min","allowed":"30 min","claimed":"€150.00","paid":"€45.00"},{"item":"Total","booked":"325 min","allowed":"230 min","claimed":"€611.00","paid":"€468.50"}],"cuts":[{"part":"Water pump","cause":"over_standard","minutes":25,"amount":37.50,"reasons":["225 min were booked, and the standard for the steps done is 200 min."]},{"part":"Thermostat","cause":"shared","minutes":70,"amount":105.00,"reasons":["Already paid with the water pump: pressure-test the cooling system (10 min), raise the car (10 min), drain the coolant (15 min), refill and bleed the coolant (20 min), road test (15 min). That leaves 30 min."]}],"labor":{"payees":[{"part":"Water pump","allowed":200},{"part":"Thermostat","allowed":30}],"steps":[{"label":"Pressure-test the cooling system","standard":10,"is_shared":true,"shares":[{"paid":10},"paid_elsewhere"]},{"label":"Raise the car","standard":10,"is_shared":true,"shares":[{"paid":10},"paid_elsewhere"]},{"label":"Drain the coolant","standard":15,"is_shared":true,"shares":[{"paid":15},"paid_elsewhere"]},{"label":"Intake duct off and on","standard":10,"is_shared":false,"shares":["not_done",{"paid":10}]},{"label":"Drive belt off and on","standard":15,"is_shared":false,"shares":[{"paid":15},"not_done"]},{"label":"Engine mount off and on","standard":25,"is_shared":false,"shares":[{"paid":25},"not_done"]},{"label":"Timing cover off and on","standard":20,"is_shared":false,"shares":[{"paid":20},"not_done"]},{"label":"Timing belt off and on","standard":40,"is_shared":false,"shares":[{"paid":40},"not_done"]},{"label":"Swap the water pump","standard":30,"is_shared":false,"shares":[{"paid":30},"not_done"]},{"label":"Swap the thermostat","standard":20,"is_shared":false,"shares":["not_done",{"paid":20}]},{"label":"Refill and bleed the coolant","standard":20,"is_shared":true,"shares":[{"paid":20},"paid_elsewhere"]},{"label":"Road test","standard":15,"is_shared":true,"shares":[{"paid":15},"paid_elsewhere"]}],"standard":230}},"parts":[{"number":{"year":2027,"serial":2},"kind":"water_pump","fitted_on":"2025-06-17","repaired_on":"2026-11-25"},{"number":{"year":2027,"serial":2},"kind":"thermostat","fitted_on":"2025-06-17","repaired_on":"2026-11-25"}],"notes":[],"written_off":0.00}},{"id":3,"form":{"garage":"Kfz-Werkstatt Sommer, Köln","job_card":"B-1","repaired_on":"2026-11-25","plate":"-","model":"kranich","engine":"d20","built_on":"2016-04-12","entries":[{"id":1,"old_part":"WP-2041","new_part":"WP-2186","fault":"Coolant leaking from the shaft seal","fitted_on":"2025-06-17","fitted_km":"118,400","failed_on":"2026-11-23","failed_km":"152,900","minutes":"225","skipped":[]},{"id":2,"old_part":"TH-3105","new_part":"TH-3220","fault":"Stuck open","fitted_on":"2025-06-17","fitted_km":"118,400","failed_on":"2026-11-23","failed_km":"152,900","minutes":"100","skipped":[]}],"next_id":3},"sent":{"stamp":{"number":{"year":2027,"serial":3},"sent_on":"2027-03-01"},"sheet":{"asked":611.00,"due":468.50,"minutes_allowed":230,"facts":[{"label":"Garage","value":"Kfz-Werkstatt Sommer, Köln"},{"label":"Job card","value":"B-1"},{"label":"Repair date","value":"25 Nov 2026"},{"label":"Registration","value":"-"},{"label":"Model","value":"Havelwerk Kranich estate"},{"label":"Engine","value":"D20, 2.0 diesel"},{"label":"Build date","value":"12 Apr 2016"}],"repairs":[{"heading":"1. Water pump: accepted","history":"WP-2041 was fitted on 17 Jun 2025 at 118,400 km, and failed on 23 Nov 2026 at 152,900 km. It was replaced by WP-2186. Fault: Coolant leaking from the shaft seal"},{"heading":"2. Thermostat: accepted","history":"TH-3105 was fitted on 17 Jun 2025 at 118,400 km, and failed on 23 Nov 2026 at 152,900 km. It was replaced by TH-3220. Fault: Stuck open"}],"lines":[{"item":"1. Water pump WP-2186","booked":"","allowed":"","claimed":"€84.60","paid":"€84.60"},{"item":"1. Labor at €90.00 an hour","booked":"225 min","allowed":"200 min","claimed":"€337.50","paid":"€300.00"},{"item":"2. Thermostat TH-3220","booked":"","allowed":"","claimed":"€38.90","paid":"€38.90"},{"item":"2. Labor at €90.00 an hour","booked":"100 min","allowed":"30 min","claimed":"€150.00","paid":"€45.00"},{"item":"Total","booked":"325 min","allowed":"230 min","claimed":"€611.00","paid":"€468.50"}],"cuts":[{"part":"Water pump","cause":"over_standard","minutes":25,"amount":37.50,"reasons":["225 min were booked, and the standard for the steps done is 200 min."]},{"part":"Thermostat","cause":"shared","minutes":70,"amount":105.00,"reasons":["Already paid with the water pump: pressure-test the cooling system (10 min), raise the car (10 min), drain the coolant (15 min), refill and bleed the coolant (20 min), road test (15 min). That leaves 30 min."]}],"labor":{"payees":[{"part":"Water pump","allowed":200},{"part":"Thermostat","allowed":30}],"steps":[{"label":"Pressure-test the cooling system","standard":10,"is_shared":true,"shares":[{"paid":10},"paid_elsewhere"]},{"label":"Raise the car","standard":10,"is_shared":true,"shares":[{"paid":10},"paid_elsewhere"]},{"label":"Drain the coolant","standard":15,"is_shared":true,"shares":[{"paid":15},"paid_elsewhere"]},{"label":"Intake duct off and on","standard":10,"is_shared":false,"shares":["not_done",{"paid":10}]},{"label":"Drive belt off and on","standard":15,"is_shared":false,"shares":[{"paid":15},"not_done"]},{"label":"Engine mount off and on","standard":25,"is_shared":false,"shares":[{"paid":25},"not_done"]},{"label":"Timing cover off and on","standard":20,"is_shared":false,"shares":[{"paid":20},"not_done"]},{"label":"Timing belt off and on","standard":40,"is_shared":false,"shares":[{"paid":40},"not_done"]},{"label":"Swap the water pump","standard":30,"is_shared":false,"shares":[{"paid":30},"not_done"]},{"label":"Swap the thermostat","standard":20,"is_shared":false,"shares":["not_done",{"paid":20}]},{"label":"Refill and bleed the coolant","standard":20,"is_shared":true,"shares":[{"paid":20},"paid_elsewhere"]},{"label":"Road test","standard":15,"is_shared":true,"shares":[{"paid":15},"paid_elsewhere"]}],"standard":230}},"parts":[{"number":{"year":2027,"serial":3},"kind":"water_pump","fitted_on":"2025-06-17","repaired_on":"2026-11-25"},{"number":{"year":2027,"serial":3},"kind":"thermostat","fitted_on":"2025-06-17","repaired_on":"2026-11-25"}],"notes":[],"written_off":0.00}}],"next_id":4,"last_opened":3,"numbers":{"last_serials":[[2027,3]]}}
