{"name":"My kitchen","capacity":30000,"pantry":{"approvals":[[{"ingredient":"Cili","supplier":"Ali"},{"certificate":"H-1","valid_from":"2027-03-01","valid_until":"2027-03-10","is_withdrawn":false}],[{"ingredient":"Gula","supplier":"Ali"},{"certificate":"H-1","valid_from":"2027-03-01","valid_until":"2027-03-10","is_withdrawn":false}]],"lots":[{"id":0,"code":"L1","product":{"ingredient":"Cili","supplier":"Ali"},"left":21967},{"id":1,"code":"L1","product":{"ingredient":"Gula","supplier":"Ali"},"left":23991}]},"recipes":[{"name":"Sambal","lines":[{"ingredient":"Cili","part":3,"color":"chili"},{"ingredient":"Gula","part":1,"color":"tomato"}],"tolerance":0.5,"bottle_size":340}],"batch":{"number":2,"recipe":{"name":"Sambal","lines":[{"ingredient":"Cili","part":3,"color":"chili"},{"ingredient":"Gula","part":1,"color":"tomato"}],"tolerance":0.5,"bottle_size":340},"planned":2000,"cook":"","pours":[],"struck":[],"to_redo":[]},"sheets":[{"batch":{"number":1,"recipe":{"name":"Sambal","lines":[{"ingredient":"Cili","part":3,"color":"chili"},{"ingredient":"Gula","part":1,"color":"tomato"}],"tolerance":0.5,"bottle_size":340},"planned":4000,"cook":"","pours":[{"line":0,"source":{"lot_id":0,"code":"L1","product":{"ingredient":"Cili","supplier":"Ali"},"approval":{"certificate":"H-1","valid_from":"2027-03-01","valid_until":"2027-03-10","is_withdrawn":false}},"grams":3033,"stamp":{"at":"2027-03-01T09:00:00.000252Z","day":"2027-03-01"},"size_before":4000,"is_counted":false},{"line":1,"source":{"lot_id":1,"code":"L1","product":{"ingredient":"Gula","supplier":"Ali"},"approval":{"certificate":"H-1","valid_from":"2027-03-01","valid_until":"2027-03-10","is_withdrawn":false}},"grams":1009,"stamp":{"at":"2027-03-01T09:00:00.000252Z","day":"2027-03-01"},"size_before":4044,"is_counted":false}],"struck":[],"to_redo":[]},"closed":{"at":"2027-03-01T09:00:00.000252Z","day":"2027-03-01"},"outcome":"bottled","final_size":4044}],"next_number":2,"is_sample":false}
