{"files":[{"id":1,"form":{"garage":"Auto Lenz","job_card":"A-1","repaired_on":"2026-11-25","plate":"K-MS 2041","model":"kranich","engine":"d20","built_on":"2016-04-12","entries":[{"id":1,"old_part":"WP-2041","new_part":"WP-2186","fault":"","fitted_on":"2025-06-17","fitted_km":"118,400","failed_on":"2026-11-23","failed_km":"152,900","minutes":"225","skipped":[]}],"next_id":3}},{"id":2,"form":{"garage":"Auto Lenz","job_card":"A-2","repaired_on":"2026-11-25","plate":"k ms2041","model":"kranich","engine":"d20","built_on":"2016-04-12","entries":[{"id":1,"old_part":"TH-3105","new_part":"TH-3220","fault":"","fitted_on":"2025-06-17","fitted_km":"118,400","failed_on":"2026-11-23","failed_km":"152,900","minutes":"100","skipped":[]}],"next_id":2}}],"next_id":3,"last_opened":2}