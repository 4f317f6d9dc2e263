{"office":{"work_week":["monday","tuesday","wednesday","thursday","friday"],"region":"england","worked_holidays":[],"worked_elsewhere":[["united_states",["Presidents' Day"]]],"closures":[]},"series":[{"id":1,"name":"Payday","color":"green","pattern":{"start":"2027-01-01","interval":2,"unit":"day","weekdays":["monday"],"positions":[{"nth":15,"kind":"day","is_from_end":false,"number":1},{"nth":30,"kind":"day","is_from_end":false,"number":2},{"nth":1,"kind":"day","is_from_end":true,"number":3}],"when_missing":"clamp","month":1,"freed_numbers":[]},"days_off":{"on_holiday":"earlier","on_weekend":"earlier","stays_in_month":false},"keeps_clear":{"others":[],"on_taken":"earlier"},"exceptions":[{"moved":{"from":"2027-04-30","to":"2027-04-28","holds":[{"id":{"origin":{"beat":20938}},"day":20938,"is_cut":true,"is_outside":false}],"made_for":[[{"origin":{"in_month":["2027-04",{"nth":30,"kind":"day","is_from_end":false,"number":2}]}}]]}},{"skip":"2027-11-03"}]},{"id":2,"name":"Timesheets due","color":"orange","pattern":{"start":"2027-01-01","interval":1,"unit":"month","weekdays":["monday"],"positions":[{"nth":1,"kind":"day","is_from_end":false,"number":1}],"when_missing":"clamp","month":1,"freed_numbers":[]},"link":{"parent":1,"count":3,"kind":"working_day","direction":"before"},"days_off":{"on_holiday":"earlier","on_weekend":"earlier","stays_in_month":false},"keeps_clear":{"others":[],"on_taken":"earlier"},"exceptions":[]},{"id":3,"name":"Board meeting","color":"violet","pattern":{"start":"2027-01-01","interval":2,"unit":"month","weekdays":["monday"],"positions":[{"nth":1,"kind":"working_day","is_from_end":true,"number":1}],"when_missing":"clamp","month":1,"freed_numbers":[]},"days_off":{"on_holiday":"earlier","on_weekend":"earlier","stays_in_month":false},"keeps_clear":{"others":[],"on_taken":"earlier"},"exceptions":[]},{"id":4,"name":"Team meeting","color":"blue","pattern":{"start":"2027-01-04","interval":2,"unit":"week","weekdays":["monday"],"positions":[{"nth":1,"kind":"day","is_from_end":false,"number":1}],"when_missing":"clamp","month":1,"freed_numbers":[]},"days_off":{"on_holiday":"cancel","on_weekend":"earlier","stays_in_month":false},"keeps_clear":{"others":[],"on_taken":"earlier"},"exceptions":[{"skip_month":8}]},{"id":5,"name":"Staff lunch","color":"pink","pattern":{"start":"2027-01-01","interval":1,"unit":"month","weekdays":["monday"],"positions":[{"nth":5,"kind":{"weekday":"friday"},"is_from_end":false,"number":1}],"when_missing":"skip","month":1,"freed_numbers":[]},"days_off":{"on_holiday":"earlier","on_weekend":"earlier","stays_in_month":false},"keeps_clear":{"others":[],"on_taken":"earlier"},"exceptions":[]}],"trail":{"edited":1,"office":{"work_week":["monday","tuesday","wednesday","thursday","friday"],"region":"england","worked_holidays":[],"worked_elsewhere":[["united_states",["Presidents' Day"]]],"closures":[]},"stops":[[{"pattern":{"start":"2027-01-01","interval":1,"unit":"day","weekdays":[],"positions":[{"nth":15,"kind":"day","is_from_end":false,"number":1},{"nth":30,"kind":"day","is_from_end":false,"number":2},{"nth":1,"kind":"day","is_from_end":true,"number":3}],"when_missing":"clamp","month":1,"freed_numbers":[]}},[[1,[{"moved":{"from":"2027-04-30","to":"2027-04-28","holds":[{"id":{"origin":{"beat":20938}},"day":20938,"is_cut":false,"is_outside":false}],"made_for":[[{"origin":{"in_month":["2027-04",{"nth":30,"kind":"day","is_from_end":false,"number":2}]}}]]}},{"skip":"2027-11-03"}]]]]]},"deleted_ids":[]}