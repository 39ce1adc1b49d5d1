{"files":[{"id":1,"form":{"garage":"Kfz-Werkstatt Sommer, Köln","job_card":"B-1","repaired_on":"2026-11-25","plate":"K-MS 2041","model":"kranich","engine":"d20","built_on":"2016-04-12","entries":[{"id":1,"old_part":"WP-2041","new_part":"WP-2310","fault":"Coolant leaking from the shaft seal","fitted_on":"2025-06-17","fitted_km":"118,400","failed_on":"2026-11-23","failed_km":"152,900","minutes":"225","skipped":[]},{"id":2,"old_part":"TH-3105","new_part":"TH-3220","fault":"Stuck open","fitted_on":"2026-11-25","fitted_km":"152,900","failed_on":"2026-11-25","failed_km":"152,900","minutes":"100","skipped":[]}],"next_id":3},"sent":{"stamp":{"number":{"year":2027,"serial":1},"sent_on":"2027-03-01"},"sheet":{"asked":644.40,"due":188.90,"minutes_allowed":100,"facts":[{"label":"Garage","value":"Kfz-Werkstatt Sommer, Köln"},{"label":"Job card","value":"B-1"},{"label":"Repair date","value":"25 Nov 2026"},{"label":"Registration","value":"K-MS 2041"},{"label":"Model","value":"Havelwerk Kranich estate"},{"label":"Engine","value":"D20, 2.0 diesel"},{"label":"Build date","value":"12 Apr 2016"}],"repairs":[{"heading":"1. Water pump: refused","history":"WP-2041 was fitted on 17 Jun 2025 at 118,400 km, and failed on 23 Nov 2026 at 152,900 km. It was replaced by WP-2310. Fault: Coolant leaking from the shaft seal"},{"heading":"2. Thermostat: accepted","history":"TH-3105 was fitted on 25 Nov 2026 at 152,900 km, and failed on 25 Nov 2026 at 152,900 km. It was replaced by TH-3220. Fault: Stuck open"}],"lines":[{"item":"1. Water pump WP-2310","booked":"","allowed":"","claimed":"€118.00","paid":"€0.00"},{"item":"1. Labor at €90.00 an hour","booked":"225 min","allowed":"0 min","claimed":"€337.50","paid":"€0.00"},{"item":"2. Thermostat TH-3220","booked":"","allowed":"","claimed":"€38.90","paid":"€38.90"},{"item":"2. Labor at €90.00 an hour","booked":"100 min","allowed":"100 min","claimed":"€150.00","paid":"€150.00"},{"item":"Total","booked":"325 min","allowed":"100 min","claimed":"€644.40","paid":"€188.90"}],"cuts":[{"part":"Water pump","cause":"refused","minutes":225,"amount":455.50,"reasons":["WP-2310 doesn't fit this car, though it succeeds WP-2041. It's listed for D20 cars built Sep 2017 to Dec 2025, and this one is from Apr 2016."]}],"labor":{"payees":[{"part":"Thermostat","allowed":100}],"steps":[{"label":"Pressure-test the cooling system","standard":10,"is_shared":false,"shares":[{"paid":10}]},{"label":"Raise the car","standard":10,"is_shared":false,"shares":[{"paid":10}]},{"label":"Drain the coolant","standard":15,"is_shared":false,"shares":[{"paid":15}]},{"label":"Intake duct off and on","standard":10,"is_shared":false,"shares":[{"paid":10}]},{"label":"Swap the thermostat","standard":20,"is_shared":false,"shares":[{"paid":20}]},{"label":"Refill and bleed the coolant","standard":20,"is_shared":false,"shares":[{"paid":20}]},{"label":"Road test","standard":15,"is_shared":false,"shares":[{"paid":15}]}],"standard":100}},"parts":[{"number":{"year":2027,"serial":1},"kind":"thermostat","fitted_on":"2026-11-25","repaired_on":"2026-11-25"}],"notes":[],"written_off":0.00}}],"next_id":2,"last_opened":1,"numbers":{"last_serials":[[2027,1]]}}
