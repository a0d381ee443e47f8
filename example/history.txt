JobID|JobName|User|State|End|Elapsed|Timelimit|ReqTRES|NTasks|NNodes|MaxRSS
4101|align|ann|COMPLETED|2026-12-14T16:20:41|02:10:05|5-00:00:00|billing=8,cpu=8,mem=120G,node=1||1|
4101.batch|batch||COMPLETED|2026-12-14T16:20:41|02:10:05|||1|1|9122304K
4138|align|ann|COMPLETED|2026-12-18T11:02:13|02:41:37|5-00:00:00|billing=8,cpu=8,mem=120G,node=1||1|
4138.batch|batch||COMPLETED|2026-12-18T11:02:13|02:41:37|||1|1|11744051K
4175|align|ann|COMPLETED|2027-01-04T13:45:09|01:58:52|5-00:00:00|billing=8,cpu=8,mem=120G,node=1||1|
4175.batch|batch||COMPLETED|2027-01-04T13:45:09|01:58:52|||1|1|8808038K
4150|simulate|ann|COMPLETED|2026-12-20T09:12:30|03:31:10|04:00:00|billing=16,cpu=16,mem=62.50G,node=2||2|
4150.batch|batch||COMPLETED|2026-12-20T09:12:30|03:31:10|||1|1|5120K
4150.0|simulate||COMPLETED|2026-12-20T09:12:30|03:31:10|||16|2|1433600K
4161|simulate|ann|COMPLETED|2026-12-22T18:40:02|03:48:44|04:00:00|billing=16,cpu=16,mem=62.50G,node=2||2|
4161.batch|batch||COMPLETED|2026-12-22T18:40:02|03:48:44|||1|1|5120K
4161.0|simulate||COMPLETED|2026-12-22T18:40:02|03:48:44|||16|2|1484800K
4172|simulate|ann|COMPLETED|2026-12-29T07:55:18|03:40:21|04:00:00|billing=16,cpu=16,mem=62.50G,node=2||2|
4172.batch|batch||COMPLETED|2026-12-29T07:55:18|03:40:21|||1|1|5120K
4172.0|simulate||COMPLETED|2026-12-29T07:55:18|03:40:21|||16|2|1454080K
4183|simulate|ann|TIMEOUT|2027-01-05T21:30:47|04:00:12|04:00:00|billing=16,cpu=16,mem=62.50G,node=2||2|
4183.batch|batch||CANCELLED|2027-01-05T21:30:47|04:00:12|||1|1|5120K
4183.0|simulate||CANCELLED|2027-01-05T21:30:47|04:00:12|||16|2|1495040K
