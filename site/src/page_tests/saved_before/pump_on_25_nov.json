{"files":[{"id":1,"form":{"garage":"Kfz-Werkstatt Sommer, Köln","job_card":"B-1","repaired_on":"2026-11-25","plate":"K-MS 2041","model":"kranich","engine":"d20","built_on":"2016-04-12","entries":[{"id":1,"old_part":"WP-2041","new_part":"WP-2186","fault":"Coolant leaking from the shaft seal","fitted_on":"2026-11-25","fitted_km":"152,890","failed_on":"2026-11-25","failed_km":"152,900","minutes":"225","skipped":[]}],"next_id":3},"sent":{"stamp":{"number":{"year":2027,"serial":1},"sent_on":"2027-03-01"},"sheet":{"asked":422.10,"due":384.60,"minutes_allowed":200,"facts":[{"label":"Garage","value":"Kfz-Werkstatt Sommer, Köln"},{"label":"Job card","value":"B-1"},{"label":"Repair date","value":"25 Nov 2026"},{"label":"Registration","value":"K-MS 2041"},{"label":"Model","value":"Havelwerk Kranich estate"},{"label":"Engine","value":"D20, 2.0 diesel"},{"label":"Build date","value":"12 Apr 2016"}],"repairs":[{"heading":"1. Water pump: accepted","history":"WP-2041 was fitted on 25 Nov 2026 at 152,890 km, and failed on 25 Nov 2026 at 152,900 km. It was replaced by WP-2186. Fault: Coolant leaking from the shaft seal"}],"lines":[{"item":"1. Water pump WP-2186","booked":"","allowed":"","claimed":"€84.60","paid":"€84.60"},{"item":"1. Labor at €90.00 an hour","booked":"225 min","allowed":"200 min","claimed":"€337.50","paid":"€300.00"},{"item":"Total","booked":"225 min","allowed":"200 min","claimed":"€422.10","paid":"€384.60"}],"cuts":[{"part":"Water pump","cause":"over_standard","minutes":25,"amount":37.50,"reasons":["225 min were booked, and the standard for the steps done is 200 min."]}],"labor":{"payees":[{"part":"Water pump","allowed":200}],"steps":[{"label":"Pressure-test the cooling system","standard":10,"is_shared":false,"shares":[{"paid":10}]},{"label":"Raise the car","standard":10,"is_shared":false,"shares":[{"paid":10}]},{"label":"Drain the coolant","standard":15,"is_shared":false,"shares":[{"paid":15}]},{"label":"Drive belt off and on","standard":15,"is_shared":false,"shares":[{"paid":15}]},{"label":"Engine mount off and on","standard":25,"is_shared":false,"shares":[{"paid":25}]},{"label":"Timing cover off and on","standard":20,"is_shared":false,"shares":[{"paid":20}]},{"label":"Timing belt off and on","standard":40,"is_shared":false,"shares":[{"paid":40}]},{"label":"Swap the water pump","standard":30,"is_shared":false,"shares":[{"paid":30}]},{"label":"Refill and bleed the coolant","standard":20,"is_shared":false,"shares":[{"paid":20}]},{"label":"Road test","standard":15,"is_shared":false,"shares":[{"paid":15}]}],"standard":200}},"parts":[{"number":{"year":2027,"serial":1},"kind":"water_pump","fitted_on":"2026-11-25","repaired_on":"2026-11-25"}],"notes":[],"written_off":0.00}}],"next_id":2,"last_opened":1,"numbers":{"last_serials":[[2027,1]]}}
