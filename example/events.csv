time,customer,device,event,name,design
2027-01-04T08:00:00Z,ann,,assign,transfer-form,guided
2027-01-04T09:00:00Z,ann,phone,download,transfer-form,
2027-01-04T12:00:00Z,ann,phone,launch,,
2027-01-04T12:01:00Z,ann,phone,view,transfer,
2027-01-04T12:02:00Z,ann,phone,action,transfer_sent,
2027-01-04T08:00:00Z,bob,,assign,transfer-form,guided
2027-01-04T09:00:00Z,bob,phone,launch,,
2027-01-04T09:00:02Z,bob,phone,download,transfer-form,
2027-01-04T09:01:00Z,bob,phone,view,transfer,
2027-01-04T09:02:00Z,bob,phone,action,transfer_sent,
2027-01-05T09:00:00Z,bob,phone,launch,,
2027-01-05T09:01:00Z,bob,phone,view,transfer,
2027-01-05T09:03:00Z,bob,phone,action,transfer_sent,
2027-01-04T08:00:00Z,cy,,assign,transfer-form,classic
2027-01-04T10:00:00Z,cy,tablet,download,transfer-form,
2027-01-05T08:00:00Z,cy,,assign,transfer-form,guided
2027-01-05T10:00:00Z,cy,phone,download,transfer-form,
2027-01-05T11:00:00Z,cy,phone,launch,,
2027-01-05T11:01:00Z,cy,phone,view,transfer,
2027-01-05T20:00:00Z,cy,tablet,launch,,
2027-01-05T20:01:00Z,cy,tablet,view,transfer,
2027-01-04T08:00:00Z,dee,,assign,transfer-form,guided
2027-01-04T13:00:00Z,dee,phone,download,transfer-form,
2027-01-04T13:05:00Z,dee,phone,action,transfer_sent,
2027-01-04T08:00:00Z,eli,,assign,transfer-form,classic
2027-01-04T14:00:00Z,eli,phone,action,transfer_sent,
2027-01-04T15:00:00Z,eli,phone,view,transfer,
2027-01-04T15:02:00Z,eli,phone,action,transfer_sent,
