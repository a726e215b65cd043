student,group,required,timetables
s001,Juniors,BIO301 BIO302 CS201,BIO301-2 BIO302-2 CS201-2 CS150-1 CS160-1 | BIO301-2 BIO302-1 CS201-1 CS150-1 CS160-1 | BIO301-1 BIO302-1 CS201-1 CS150-2 CS160-1 | BIO301-2 BIO302-2 CS201-1 CS150-2 | BIO301-2 BIO302-2 CS201-1 CS150-1 | BIO301-1 BIO302-2 CS201-1 CS150-1 | BIO301-2 BIO302-2 | BIO301-1 BIO302-1
s002,First years,BIO101 BIO102 CS101,BIO101-2 BIO102-1 CS101-1 CS160-1 CS150-2 | BIO101-2 BIO102-1 CS101-1 CS160-1 CS150-1 | BIO101-1 BIO102-1 CS101-1 CS160-2 CS150-2 | BIO101-2 BIO102-1 CS101-1 CS160-1 | BIO101-1 BIO102-1 CS101-1 CS160-1 | BIO101-1 BIO102-1 CS101-1 CS160-2 | BIO102-2 CS101-1 | BIO101-1 BIO102-1
s003,Seniors,CS401 CS402 BIO301,CS401-2 CS402-2 BIO301-2 BIO170-1 CS150-1 | CS401-1 CS402-1 BIO301-2 BIO170-2 CS150-2 | CS401-1 CS402-2 BIO301-2 BIO170-1 CS150-1 | CS401-2 CS402-2 BIO301-2 BIO170-1 | CS401-2 CS402-1 BIO301-2 BIO170-2 | CS401-1 BIO301-1 | CS401-1 CS402-1
s004,Seniors,BIO401 BIO402 CS301,BIO401-1 BIO402-1 CS301-1 CS170-2 BIO150-1 | BIO401-1 BIO402-2 CS301-1 CS170-1 BIO150-2 | BIO401-1 BIO402-1 CS301-1 CS170-2 | BIO401-1 BIO402-1 CS301-1 CS170-1 | BIO402-1 CS301-1 | BIO401-1 BIO402-1
s005,First years,BIO101 BIO102 CS101,BIO101-2 BIO102-1 CS101-2 BIO160-2 CS170-2 | BIO101-1 BIO102-1 CS101-2 BIO160-2 CS170-2 | BIO101-1 BIO102-1 CS101-1 BIO160-2 | BIO101-2 BIO102-1 CS101-2 BIO160-2 | BIO102-1 CS101-2 | BIO101-1 BIO102-1
s006,Juniors,BIO301 BIO302 CS201,BIO301-2 BIO302-2 CS201-2 CS160-2 BIO150-2 | BIO301-1 BIO302-1 CS201-2 CS160-1 BIO150-2 | BIO301-2 BIO302-2 CS201-1 CS160-2 | BIO301-1 BIO302-1 CS201-2 CS160-1 | BIO302-1 CS201-1 | BIO302-2 CS201-2
s007,Juniors,CS301 CS302 BIO201,CS301-2 CS302-2 BIO201-1 CS170-2 BIO160-1 | CS301-2 CS302-1 BIO201-2 CS170-1 BIO160-1 | CS301-1 CS302-2 BIO201-2 CS170-1 | CS301-1 CS302-2 BIO201-1 CS170-1 | CS301-1 BIO201-2 | CS302-1 BIO201-1
s008,Sophomores,CS201 CS202 BIO101,CS201-2 CS202-1 BIO101-1 BIO170-2 CS160-2 | CS201-1 CS202-2 BIO101-1 BIO170-2 CS160-1 | CS201-2 CS202-2 BIO101-2 BIO170-2 CS160-1 | CS201-2 CS202-2 BIO101-1 BIO170-2 | CS201-1 CS202-1 BIO101-1 BIO170-1 | CS202-2 BIO101-2 | CS201-2 CS202-1
s009,Juniors,CS301 CS302 BIO201,CS301-1 CS302-2 BIO201-1 CS170-2 CS150-2 | CS301-1 CS302-2 BIO201-2 CS170-1 CS150-2 | CS301-1 CS302-2 BIO201-1 CS170-1 CS150-2 | CS301-1 CS302-2 BIO201-2 CS170-1 | CS301-2 CS302-2 BIO201-2 CS170-2 | CS301-1 CS302-2 BIO201-1 CS170-2 | CS301-2 CS302-1 BIO201-2 | CS301-1 BIO201-1 | CS301-2 CS302-2
s010,Seniors,CS401 CS402 BIO301,CS401-2 CS402-2 BIO301-2 CS150-1 CS160-2 | CS401-1 CS402-2 BIO301-2 CS150-2 CS160-2 | CS401-2 CS402-2 BIO301-2 CS150-1 CS160-1 | CS401-1 CS402-2 BIO301-2 CS150-2 | CS401-2 CS402-2 BIO301-2 CS150-1 | CS401-1 CS402-2 BIO301-2 CS150-1 | CS402-1 BIO301-2 | CS401-1 BIO301-2
s011,Seniors,CS401 CS402 BIO301,CS401-1 CS402-2 BIO301-2 BIO160-2 BIO170-1 | CS401-1 CS402-1 BIO301-2 BIO160-2 BIO170-2 | CS401-1 CS402-2 BIO301-1 BIO160-2 | CS401-1 BIO301-1 BIO160-2 | CS402-2 BIO301-1
s012,Juniors,BIO301 BIO302 CS201,BIO301-2 BIO302-1 CS201-1 CS170-1 CS150-2 | BIO301-1 BIO302-2 CS201-1 CS170-1 CS150-2 | BIO301-1 BIO302-2 CS201-1 CS170-2 CS150-1 | BIO301-2 BIO302-2 CS201-1 CS170-2 | BIO301-1 BIO302-2 CS201-1 CS170-1 | BIO301-1 BIO302-2 CS201-2 CS170-2 | BIO301-2 BIO302-1 | BIO301-2 BIO302-2
s013,Sophomores,CS201 CS202 BIO101,CS201-1 CS202-1 BIO101-1 CS170-1 BIO150-2 | CS201-2 CS202-1 BIO101-1 CS170-1 BIO150-1 | CS201-2 CS202-2 BIO101-1 CS170-1 | CS201-1 CS202-2 BIO101-1 CS170-2 | CS202-2 BIO101-1 | CS201-2 CS202-2
s014,Juniors,CS301 CS302 BIO201,CS301-2 CS302-2 BIO201-1 BIO160-1 CS170-2 | CS301-2 CS302-1 BIO201-1 BIO160-1 CS170-1 | CS301-2 CS302-2 BIO201-2 BIO160-1 CS170-1 | CS301-1 CS302-2 BIO201-1 BIO160-1 | CS301-1 CS302-2 BIO201-2 BIO160-2 | CS302-1 BIO201-1 | CS301-1 BIO201-1
s015,First years,CS101 CS102 BIO101,CS101-1 CS102-2 BIO101-2 CS160-1 CS150-2 | CS101-2 CS102-2 BIO101-2 CS160-1 CS150-2 | CS101-2 CS102-1 BIO101-2 CS160-1 CS150-1 | CS101-1 CS102-1 BIO101-2 CS160-1 | CS101-1 CS102-1 BIO101-1 CS160-1 | CS101-2 CS102-1 BIO101-1 CS160-2 | CS101-2 BIO101-1 | CS102-2 BIO101-2
s016,Seniors,BIO401 BIO402 CS301,BIO401-1 BIO402-2 CS301-1 BIO170-2 CS150-2 | BIO401-1 BIO402-1 CS301-1 BIO170-2 CS150-2 | BIO401-1 BIO402-2 CS301-2 BIO170-2 CS150-1 | BIO401-1 BIO402-2 CS301-1 BIO170-2 | BIO401-1 BIO402-2 CS301-2 BIO170-2 | BIO401-1 BIO402-1 CS301-2 BIO170-2 | BIO401-1 BIO402-1 | BIO402-2 CS301-1
s017,Seniors,BIO401 BIO402 CS301,BIO401-1 BIO402-2 CS301-1 BIO150-2 CS160-1 | BIO401-1 BIO402-1 CS301-2 BIO150-1 CS160-2 | BIO401-1 BIO402-1 CS301-1 BIO150-1 CS160-2 | BIO401-1 BIO402-1 CS301-2 BIO150-1 | BIO401-1 BIO402-2 CS301-1 BIO150-1 | BIO402-1 CS301-1 | BIO402-2 CS301-2
s018,Juniors,CS301 CS302 BIO201,CS301-1 CS302-2 BIO201-2 CS170-1 CS150-2 | CS301-1 CS302-2 BIO201-2 CS170-2 CS150-2 | CS301-2 CS302-2 BIO201-1 CS170-2 CS150-1 | CS301-2 CS302-1 BIO201-1 CS170-2 | CS301-1 CS302-2 BIO201-1 CS170-2 | CS301-1 BIO201-2 | CS301-2 BIO201-2
s019,Seniors,BIO401 BIO402 CS301,BIO401-1 BIO402-1 CS301-1 CS160-2 CS150-2 | BIO401-1 BIO402-1 CS301-1 CS160-1 CS150-2 | BIO401-1 BIO402-2 CS301-2 CS160-1 CS150-1 | BIO401-1 BIO402-1 CS301-1 CS160-2 | BIO401-1 BIO402-2 CS301-1 CS160-1 | BIO401-1 BIO402-2 | BIO401-1 CS301-2
s020,First years,CS101 CS102 BIO101,
s021,First years,CS101 CS102 BIO101,CS101-2 CS102-1 BIO101-2 BIO150-2 CS160-1 | CS101-1 CS102-1 BIO101-2 BIO150-2 CS160-1 | CS101-1 CS102-2 BIO101-2 BIO150-1 | CS101-2 CS102-2 BIO101-2 BIO150-2 | CS102-1 BIO101-2 | CS101-1 CS102-1
s022,Juniors,CS301 CS302 BIO201,CS301-2 CS302-2 BIO201-1 CS150-1 BIO170-1 | CS301-2 CS302-2 BIO201-2 CS150-1 BIO170-1 | CS301-2 CS302-2 BIO201-1 CS150-1 | CS301-2 CS302-2 BIO201-2 CS150-1 | CS301-2 CS302-2 | CS302-2 BIO201-2
s023,Seniors,BIO401 BIO402 CS301,BIO401-1 BIO402-2 CS301-2 BIO170-2 CS160-1 | BIO401-1 BIO402-2 CS301-1 BIO170-2 CS160-1 | BIO401-1 BIO402-1 CS301-2 BIO170-2 CS160-1 | BIO401-1 BIO402-2 CS301-2 BIO170-2 | BIO401-1 BIO402-1 CS301-2 BIO170-2 | BIO401-1 BIO402-1 CS301-1 BIO170-2 | BIO401-2 CS301-1 | BIO401-2 CS301-2
s024,Juniors,BIO301 BIO302 CS201,BIO301-2 BIO302-2 CS201-1 CS170-2 BIO160-1 | BIO301-2 BIO302-2 CS201-1 CS170-2 BIO160-2 | BIO301-1 BIO302-2 CS201-1 CS170-1 BIO160-2 | BIO301-1 BIO302-1 CS201-2 CS170-1 | BIO301-2 BIO302-2 CS201-1 CS170-1 | BIO301-1 BIO302-2 CS201-2 CS170-2 | BIO301-2 CS201-2 | BIO301-2 CS201-1
s025,Sophomores,BIO201 BIO202 CS101,BIO201-2 BIO202-2 CS101-1 BIO150-1 BIO160-1 | BIO201-2 BIO202-2 CS101-2 BIO150-2 BIO160-2 | BIO201-2 BIO202-1 CS101-2 BIO150-2 | BIO201-1 BIO202-2 CS101-1 BIO150-2 | BIO201-1 BIO202-1 | BIO202-2 CS101-1
s026,Sophomores,CS201 CS202 BIO101,CS201-1 CS202-1 BIO101-2 BIO160-2 BIO170-2 | CS201-1 CS202-1 BIO101-1 BIO160-2 BIO170-1 | CS201-1 CS202-1 BIO101-1 BIO160-2 BIO170-2 | CS201-1 CS202-1 BIO101-1 BIO160-2 | CS201-1 CS202-1 BIO101-2 BIO160-2 | CS201-1 CS202-2 BIO101-2 BIO160-2 | CS201-1 CS202-1 BIO101-1 | CS202-2 BIO101-2 | CS202-2 BIO101-1
s027,Seniors,BIO401 BIO402 CS301,BIO401-1 BIO402-2 CS301-1 CS150-2 BIO170-2 | BIO401-1 BIO402-2 CS301-2 CS150-1 BIO170-2 | BIO401-1 BIO402-1 CS301-1 CS150-2 BIO170-2 | BIO401-1 BIO402-2 CS301-2 CS150-1 | BIO401-1 BIO402-1 CS301-1 CS150-2 | BIO401-2 CS301-2 | BIO402-2 CS301-2
s028,Sophomores,BIO201 BIO202 CS101,BIO201-2 BIO202-1 CS101-2 BIO170-2 CS160-2 | BIO201-1 BIO202-2 CS101-1 BIO170-2 CS160-2 | BIO201-2 BIO202-2 CS101-1 BIO170-2 CS160-2 | BIO201-2 BIO202-2 CS101-1 BIO170-1 | BIO201-1 BIO202-2 CS101-2 BIO170-1 | BIO201-1 CS101-1 | BIO201-1 CS101-2
s029,Seniors,CS401 CS402 BIO301,CS401-2 CS402-2 BIO301-2 BIO170-1 CS160-1 | CS401-2 CS402-1 BIO301-2 BIO170-2 CS160-1 | CS401-2 CS402-1 BIO301-2 BIO170-2 CS160-2 | CS401-1 CS402-1 BIO301-2 BIO170-2 | CS401-2 CS402-2 BIO301-2 BIO170-1 | CS401-1 CS402-2 BIO301-2 BIO170-1 | CS401-1 BIO301-2 | CS401-1 CS402-2
s030,First years,CS101 CS102 BIO101,CS101-1 CS102-1 BIO101-2 CS150-1 BIO170-2 | CS101-2 CS102-1 BIO101-2 CS150-1 BIO170-2 | CS101-2 CS102-2 BIO101-2 CS150-2 BIO170-2 | CS101-1 CS102-1 BIO101-2 CS150-1 | CS101-2 CS102-1 BIO101-2 CS150-1 | CS101-2 CS102-2 BIO101-2 CS150-2 | CS101-2 CS102-2 BIO101-2 | CS101-1 CS102-2 | CS101-2 CS102-1
s031,Sophomores,CS201 CS202 BIO101,CS201-1 CS202-2 BIO101-2 CS160-1 CS150-1 | CS201-2 CS202-2 BIO101-2 CS160-1 CS150-1 | CS201-1 CS202-1 BIO101-2 CS160-1 CS150-1 | CS201-2 CS202-1 BIO101-2 CS160-1 | CS201-1 CS202-2 BIO101-2 CS160-1 | CS201-1 CS202-2 | CS202-1 BIO101-1
s032,First years,BIO101 BIO102 CS101,BIO101-1 BIO102-1 CS101-1 BIO170-2 BIO150-2 | BIO101-1 BIO102-1 CS101-2 BIO170-1 BIO150-2 | BIO101-1 BIO102-1 CS101-1 BIO170-1 BIO150-2 | BIO101-1 BIO102-1 CS101-2 BIO170-1 | BIO101-2 BIO102-1 CS101-1 BIO170-2 | BIO101-1 BIO102-1 CS101-1 BIO170-2 | BIO101-1 CS101-1 | BIO101-1 CS101-2
s033,Juniors,BIO301 BIO302 CS201,BIO301-2 BIO302-2 CS201-2 CS160-1 CS170-2 | BIO301-1 BIO302-2 CS201-1 CS160-1 CS170-2 | BIO301-1 BIO302-1 CS201-2 CS160-1 CS170-1 | BIO301-2 BIO302-1 CS201-2 CS160-1 | BIO301-2 BIO302-2 CS201-1 CS160-2 | BIO301-1 BIO302-1 CS201-1 CS160-1 | BIO301-2 BIO302-1 | BIO302-1 CS201-2
s034,Sophomores,CS201 CS202 BIO101,CS201-1 CS202-1 BIO101-1 CS160-1 BIO150-1 | CS201-2 CS202-2 BIO101-2 CS160-1 BIO150-1 | CS201-1 CS202-1 BIO101-1 CS160-2 | CS201-1 BIO101-1 CS160-1 | CS202-1 BIO101-1
s035,Seniors,CS401 CS402 BIO301,CS401-1 CS402-1 BIO301-2 CS160-1 BIO150-2 | CS401-1 CS402-2 BIO301-1 CS160-1 BIO150-1 | CS401-2 CS402-2 BIO301-1 CS160-1 | CS401-2 CS402-2 BIO301-2 CS160-1 | CS401-1 CS402-1 | CS401-2 BIO301-1
s036,Juniors,CS301 CS302 BIO201,CS301-1 CS302-2 BIO201-2 BIO170-2 BIO160-1 | CS301-1 CS302-2 BIO201-2 BIO170-2 BIO160-2 | CS301-1 CS302-2 BIO201-1 BIO170-1 | CS301-1 CS302-2 BIO201-2 BIO170-1 | CS302-1 BIO201-2 | CS301-2 BIO201-1
s037,Seniors,CS401 CS402 BIO301,CS401-1 CS402-1 BIO301-2 CS160-2 CS150-2 | CS401-1 CS402-2 BIO301-2 CS160-1 CS150-2 | CS401-1 CS402-1 BIO301-2 CS160-1 CS150-2 | CS401-1 CS402-2 BIO301-2 CS160-1 | CS401-1 CS402-2 BIO301-2 CS160-2 | CS402-2 BIO301-2 | CS401-2 BIO301-2
s038,Seniors,BIO401 BIO402 CS301,BIO401-1 BIO402-1 CS301-1 BIO150-2 CS170-2 | BIO401-1 BIO402-1 CS301-1 BIO150-2 CS170-1 | BIO401-1 BIO402-2 CS301-2 BIO150-2 CS170-2 | BIO401-1 BIO402-1 CS301-1 BIO150-1 | BIO401-1 BIO402-2 CS301-1 BIO150-1 | BIO401-1 BIO402-2 CS301-2 BIO150-1 | BIO402-1 CS301-1 | BIO401-1 CS301-2
s039,Seniors,BIO401 BIO402 CS301,BIO401-1 BIO402-1 CS301-1 BIO150-1 BIO160-2 | BIO401-1 BIO402-1 CS301-1 BIO150-2 BIO160-2 | BIO401-1 BIO402-2 CS301-1 BIO150-1 BIO160-2 | BIO401-1 BIO402-1 CS301-1 BIO150-2 | BIO401-1 BIO402-2 CS301-2 BIO150-2 | BIO401-2 CS301-2 | BIO401-1 CS301-1
s040,First years,BIO101 BIO102 CS101,BIO101-2 BIO102-1 CS101-2 CS150-2 CS170-1 | BIO101-2 BIO102-1 CS101-1 CS150-2 CS170-2 | BIO101-2 BIO102-1 CS101-1 CS150-1 | BIO102-1 CS101-1 CS150-1 | BIO101-2 CS101-2
s041,Sophomores,CS201 CS202 BIO101,CS201-1 CS202-2 BIO101-2 BIO160-2 CS150-1 | CS201-1 CS202-1 BIO101-2 BIO160-2 CS150-1
s042,Seniors,BIO401 BIO402 CS301,BIO401-1 BIO402-2 CS301-1 CS160-1 CS170-1 | BIO401-1 BIO402-2 CS301-1 CS160-1 CS170-2 | BIO401-1 BIO402-1 CS301-2 CS160-1 | BIO402-1 CS301-1 CS160-1 | BIO401-1 BIO402-2
s043,Sophomores,CS201 CS202 BIO101,CS201-1 CS202-1 BIO101-2 CS150-1 BIO160-2 | CS201-1 CS202-2 BIO101-2 CS150-1 BIO160-2 | CS201-1 CS202-1 BIO101-1 CS150-2 | CS201-1 CS202-2 BIO101-2 CS150-2 | CS202-1 BIO101-1 | CS202-1 BIO101-2
s044,Sophomores,BIO201 BIO202 CS101,BIO201-2 BIO202-2 CS101-2 CS170-2 BIO160-2 | BIO201-1 BIO202-1 CS101-2 CS170-1 BIO160-2 | BIO201-1 BIO202-2 CS101-1 CS170-2 BIO160-2 | BIO201-2 BIO202-1 CS101-2 CS170-2 | BIO201-2 BIO202-2 CS101-1 CS170-2 | BIO202-2 CS101-1 | BIO202-2 CS101-2
s045,Juniors,CS301 CS302 BIO201,CS301-1 CS302-2 BIO201-1 BIO150-2 CS160-2 | CS301-1 CS302-2 BIO201-2 BIO150-1 CS160-2 | CS301-2 CS302-2 BIO201-1 BIO150-1 CS160-2 | CS301-2 CS302-1 BIO201-1 BIO150-2 | CS301-2 CS302-2 BIO201-2 BIO150-2 | CS301-2 CS302-1 BIO201-2 BIO150-1 | CS302-2 BIO201-2 | CS302-1 BIO201-2
s046,Seniors,CS401 CS402 BIO301,CS401-1 CS402-1 BIO301-2 BIO170-2 CS160-1 | CS401-2 CS402-1 BIO301-2 BIO170-2 CS160-2 | CS401-2 CS402-1 BIO301-2 BIO170-2 CS160-1 | CS401-1 CS402-2 BIO301-2 BIO170-1 | CS401-1 CS402-1 BIO301-2 BIO170-2 | CS401-2 CS402-1 BIO301-2 BIO170-2 | CS401-2 CS402-2 BIO301-2 | CS401-2 CS402-1 | CS401-2 BIO301-1
s047,Sophomores,BIO201 BIO202 CS101,BIO201-1 BIO202-2 CS101-2 CS150-2 BIO160-1 | BIO201-1 BIO202-1 CS101-2 CS150-1 BIO160-2 | BIO201-1 BIO202-2 CS101-1 CS150-2 BIO160-1 | BIO201-1 BIO202-1 CS101-2 CS150-2 | BIO201-1 BIO202-2 CS101-1 CS150-2 | BIO201-1 BIO202-2 CS101-1 CS150-1 | BIO201-1 BIO202-1 CS101-2 | BIO202-2 CS101-1 | BIO201-1 BIO202-1
s048,Sophomores,BIO201 BIO202 CS101,BIO201-1 BIO202-1 CS101-2 BIO150-2 BIO170-1 | BIO201-1 BIO202-2 CS101-2 BIO150-2 BIO170-2 | BIO201-2 BIO202-2 CS101-2 BIO150-2 | BIO201-1 BIO202-2 BIO150-1 | BIO201-2 CS101-1
s049,First years,BIO101 BIO102 CS101,BIO101-1 BIO102-1 CS101-2 BIO170-1 BIO150-2 | BIO101-1 BIO102-1 CS101-2 BIO170-2 BIO150-2 | BIO101-1 BIO102-1 CS101-1 BIO170-1 | BIO101-1 BIO102-1 CS101-1 BIO170-2 | BIO101-2 BIO102-1 | BIO101-1 BIO102-1
s050,Seniors,CS401 CS402 BIO301,CS401-1 CS402-1 BIO301-2 BIO160-2 BIO170-2 | CS401-1 CS402-2 BIO301-2 BIO160-2 BIO170-1
s051,Sophomores,BIO201 BIO202 CS101,BIO201-2 BIO202-2 CS101-2 BIO150-2 CS170-1 | BIO201-2 BIO202-2 CS101-1 BIO150-1 CS170-2 | BIO201-1 BIO202-2 CS101-2 BIO150-2 | BIO201-2 BIO202-1 BIO150-1 | BIO201-2 BIO202-1
s052,Sophomores,BIO201 BIO202 CS101,BIO201-2 BIO202-2 CS101-2 BIO150-2 BIO170-1 | BIO201-2 BIO202-1 CS101-2 BIO150-2 BIO170-2 | BIO201-1 BIO202-2 CS101-2 BIO150-2 BIO170-2 | BIO201-1 BIO202-1 CS101-2 BIO150-2 | BIO201-2 BIO202-2 CS101-1 BIO150-1 | BIO201-1 BIO202-2 CS101-2 BIO150-2 | BIO201-1 BIO202-2 | BIO201-1 CS101-2
s053,Sophomores,BIO201 BIO202 CS101,BIO201-2 BIO202-2 CS101-1 BIO160-2 BIO170-2 | BIO201-2 BIO202-2 CS101-2 BIO160-2 BIO170-1 | BIO201-2 BIO202-2 CS101-2 BIO160-1 | BIO201-1 BIO202-1 CS101-2 BIO160-1 | BIO202-1 CS101-2 | BIO201-2 BIO202-2
s054,Juniors,CS301 CS302 BIO201,CS301-2 CS302-2 BIO201-2 CS170-2 CS160-1 | CS301-2 CS302-1 BIO201-1 CS170-2 CS160-2 | CS301-2 CS302-2 BIO201-1 CS170-1 | CS301-1 CS302-2 BIO201-2 CS170-1 | CS301-2 CS302-1 | CS302-1 BIO201-1
s055,First years,CS101 CS102 BIO101,CS101-1 CS102-2 BIO101-2 BIO160-2 CS170-2 | CS101-2 CS102-2 BIO101-2 BIO160-2 CS170-2 | CS101-2 CS102-2 BIO101-2 BIO160-2 CS170-1 | CS101-2 CS102-2 BIO101-2 BIO160-2 | CS101-1 CS102-2 BIO101-2 BIO160-2 | CS102-1 BIO101-1 | CS101-2 BIO101-1
s056,First years,BIO101 BIO102 CS101,BIO101-2 BIO102-1 CS101-2 BIO170-2 CS150-1 | BIO101-1 BIO102-1 CS101-2 BIO170-1 CS150-2 | BIO101-1 BIO102-1 CS101-1 BIO170-1 | BIO101-2 BIO102-1 CS101-2 BIO170-2 | BIO101-1 CS101-2 | BIO102-2 CS101-1
s057,Juniors,BIO301 BIO302 CS201,BIO301-1 BIO302-1 CS201-2 CS160-1 CS170-1 | BIO301-2 BIO302-2 CS201-1 CS160-1 CS170-1 | BIO301-2 BIO302-2 CS201-1 CS160-1 CS170-2 | BIO301-2 BIO302-2 CS201-2 CS160-1 | BIO301-2 BIO302-2 CS201-1 CS160-1 | BIO301-2 BIO302-1 CS201-2 CS160-2 | BIO301-2 BIO302-1 CS201-1 | BIO302-2 CS201-1 | BIO301-1 BIO302-2
s058,Juniors,BIO301 BIO302 CS201,BIO301-1 BIO302-1 CS201-1 BIO160-2 CS150-1 | BIO301-2 BIO302-2 CS201-1 BIO160-1 CS150-2 | BIO301-2 BIO302-2 CS201-1 BIO160-2 CS150-1 | BIO301-2 BIO302-1 CS201-2 BIO160-1 | BIO301-2 BIO302-2 CS201-2 BIO160-1 | BIO301-1 BIO302-2 CS201-1 BIO160-2 | BIO301-2 BIO302-1 | BIO302-2 CS201-1
s059,First years,BIO101 BIO102 CS101,BIO101-1 BIO102-1 CS101-2 CS160-2 BIO170-2 | BIO101-1 BIO102-1 CS101-1 CS160-1 BIO170-2 | BIO101-1 BIO102-1 CS101-1 CS160-1 | BIO102-1 CS101-2 CS160-1 | BIO101-1 BIO102-1
s060,First years,CS101 CS102 BIO101,CS101-1 CS102-2 BIO101-2 BIO170-2 BIO150-1 | CS101-2 CS102-1 BIO101-1 BIO170-1 BIO150-2 | CS101-1 CS102-1 BIO101-1 BIO170-1 BIO150-2 | CS101-1 CS102-2 BIO101-2 BIO170-2 | CS101-2 CS102-1 BIO101-2 BIO170-2 | CS101-2 BIO101-2 | CS101-2 CS102-1
s061,Sophomores,BIO201 BIO202 CS101,BIO201-2 BIO202-1 CS101-2 CS160-2 CS170-2 | BIO201-2 BIO202-2 CS101-1 CS160-2 CS170-1 | BIO201-1 BIO202-2 CS101-1 CS160-2 CS170-2 | BIO201-2 BIO202-2 CS101-2 CS160-1 | BIO201-1 BIO202-1 CS101-2 CS160-2 | BIO201-2 BIO202-1 CS101-2 CS160-1 | BIO202-2 CS101-2 | BIO201-2 BIO202-2
s062,Juniors,CS301 CS302 BIO201,CS301-1 CS302-2 BIO201-1 BIO150-2 BIO160-1 | CS301-1 CS302-2 BIO201-2 BIO150-1 BIO160-1 | CS301-1 CS302-2 BIO201-2 BIO150-2 BIO160-1 | CS301-2 CS302-2 BIO201-1 BIO150-2 | CS301-1 CS302-2 BIO201-2 BIO150-2 | CS301-1 CS302-2 BIO201-2 BIO150-1 | CS301-1 CS302-2 BIO201-2 | CS301-1 CS302-2 | CS301-1 BIO201-2
s063,Sophomores,CS201 CS202 BIO101,CS201-1 CS202-1 BIO101-1 CS170-1 CS150-2 | CS201-1 CS202-2 BIO101-2 CS170-2 CS150-1 | CS201-1 CS202-2 BIO101-2 CS170-1 CS150-2 | CS201-1 CS202-2 BIO101-1 CS170-1 | CS201-2 CS202-1 BIO101-2 CS170-1 | CS201-2 CS202-2 BIO101-1 CS170-2 | CS201-1 BIO101-1 | CS202-2 BIO101-2
s064,Sophomores,CS201 CS202 BIO101,CS201-2 CS202-2 BIO101-2 BIO170-2 CS150-1 | CS201-1 CS202-1 BIO101-2 BIO170-2 CS150-1 | CS201-1 CS202-1 BIO101-1 BIO170-1 CS150-2 | CS201-1 CS202-1 BIO101-1 BIO170-1 | CS201-1 CS202-1 BIO101-1 BIO170-2 | CS201-1 CS202-2 BIO101-2 BIO170-2 | CS201-1 CS202-1 BIO101-2 | CS202-1 BIO101-1 | CS202-2 BIO101-1
s065,Seniors,CS401 CS402 BIO301,CS401-1 CS402-1 BIO301-2 CS150-2 BIO170-2 | CS401-2 CS402-2 BIO301-2 CS150-1 BIO170-1 | CS401-2 CS402-2 BIO301-2 CS150-1 | CS402-2 BIO301-2 CS150-1 | CS401-2 CS402-1
s066,First years,CS101 CS102 BIO101,
s067,First years,BIO101 BIO102 CS101,BIO101-2 BIO102-1 CS101-2 BIO160-2 CS170-2 | BIO101-2 BIO102-1 CS101-1 BIO160-2 CS170-1 | BIO101-1 BIO102-1 CS101-1 BIO160-2 | BIO102-1 CS101-2 BIO160-1 | BIO102-2 CS101-1
s068,Sophomores,BIO201 BIO202 CS101,BIO201-2 BIO202-2 CS101-1 BIO170-2 CS150-2 | BIO201-1 BIO202-2 CS101-2 BIO170-2 CS150-1 | BIO201-1 BIO202-1 CS101-2 BIO170-2 CS150-2 | BIO201-1 BIO202-1 CS101-2 BIO170-1 | BIO201-2 BIO202-1 CS101-2 BIO170-2 | BIO201-1 BIO202-2 CS101-1 BIO170-2 | BIO201-2 BIO202-1 | BIO201-1 BIO202-2
s069,Seniors,BIO401 BIO402 CS301,
s070,Juniors,BIO301 BIO302 CS201,BIO301-2 BIO302-1 CS201-2 CS160-1 BIO170-1 | BIO301-1 BIO302-1 CS201-1 CS160-1 BIO170-2 | BIO301-2 BIO302-1 CS201-1 CS160-2 | BIO301-2 BIO302-1 CS201-2 CS160-2 | BIO302-2 CS201-2 | BIO302-2 CS201-1
s071,Sophomores,CS201 CS202 BIO101,CS201-1 CS202-1 BIO101-1 CS150-2 BIO170-1 | CS201-1 CS202-1 BIO101-1 CS150-2 BIO170-2 | CS201-1 CS202-2 BIO101-2 CS150-2 | CS201-1 CS202-2 BIO101-2 CS150-1 | CS202-2 BIO101-1 | CS201-2 CS202-2
s072,Sophomores,BIO201 BIO202 CS101,BIO201-1 BIO202-1 CS101-2 CS150-2 BIO170-2 | BIO201-1 BIO202-1 CS101-2 CS150-1 BIO170-1 | BIO201-2 BIO202-2 CS101-2 CS150-2 BIO170-2 | BIO201-2 BIO202-2 CS101-2 CS150-1 | BIO201-1 BIO202-2 CS101-1 CS150-2 | BIO201-2 BIO202-1 | BIO201-2 BIO202-2
s073,Seniors,CS401 CS402 BIO301,CS401-2 CS402-1 BIO301-2 CS160-1 BIO170-2 | CS401-1 CS402-2 BIO301-2 CS160-1 BIO170-1 | CS401-1 CS402-1 BIO301-2 CS160-1 BIO170-2 | CS401-1 CS402-2 BIO301-2 CS160-1 | CS401-2 CS402-1 BIO301-2 CS160-1 | CS401-2 CS402-2 BIO301-2 CS160-1 | CS402-2 BIO301-1 | CS401-2 BIO301-1
s074,Seniors,CS401 CS402 BIO301,CS401-2 CS402-2 BIO301-1 CS160-1 CS170-1 | CS401-2 CS402-1 BIO301-2 CS160-1 CS170-2 | CS401-1 CS402-2 BIO301-2 CS160-2 CS170-1 | CS401-2 CS402-1 BIO301-2 CS160-2 | CS401-1 CS402-1 BIO301-2 CS160-2 | CS401-2 CS402-2 BIO301-2 CS160-1 | CS401-1 BIO301-1 | CS401-2 BIO301-1
s075,First years,BIO101 BIO102 CS101,BIO101-2 BIO102-1 CS101-2 BIO160-2 CS150-1 | BIO101-2 BIO102-1 CS101-1 BIO160-2 CS150-1 | BIO101-1 BIO102-1 CS101-2 BIO160-2 | BIO101-1 BIO102-1 BIO160-2 | BIO101-1 CS101-2
s076,Juniors,CS301 CS302 BIO201,CS301-2 CS302-1 BIO201-2 BIO170-1 CS160-1 | CS301-2 CS302-1 BIO201-1 BIO170-2 CS160-2 | CS301-1 CS302-2 BIO201-2 BIO170-1 CS160-1 | CS301-2 CS302-2 BIO201-2 BIO170-1 | CS301-2 CS302-1 BIO201-1 BIO170-1 | CS301-1 BIO201-2 | CS302-1 BIO201-2
s077,Juniors,CS301 CS302 BIO201,CS301-1 CS302-2 BIO201-2 CS170-2 CS160-1 | CS301-2 CS302-1 BIO201-2 CS170-2 CS160-1 | CS301-1 CS302-2 BIO201-1 CS170-2 | CS301-1 BIO201-2 CS170-2 | CS302-1 BIO201-1
s078,Sophomores,BIO201 BIO202 CS101,BIO201-1 BIO202-2 CS101-2 CS170-2 BIO150-2 | BIO201-1 BIO202-1 CS101-2 CS170-2 BIO150-2 | BIO201-2 BIO202-2 CS101-1 CS170-1 BIO150-1 | BIO201-2 BIO202-1 CS101-2 CS170-2 | BIO201-1 BIO202-2 CS101-2 CS170-1 | BIO201-2 BIO202-2 CS101-1 CS170-2 | BIO202-2 CS101-2 | BIO201-2 BIO202-2
s079,First years,BIO101 BIO102 CS101,BIO101-2 BIO102-1 CS101-1 BIO160-2 BIO150-2 | BIO101-2 BIO102-1 CS101-2 BIO160-2 BIO150-2 | BIO101-1 BIO102-1 CS101-2 BIO160-2 | BIO101-2 BIO102-1 CS101-1 BIO160-2 | BIO102-1 CS101-1 | BIO102-2 CS101-2
s080,Sophomores,CS201 CS202 BIO101,CS201-2 CS202-1 BIO101-1 BIO170-1 CS160-1 | CS201-2 CS202-2 BIO101-1 BIO170-1 CS160-1 | CS201-1 CS202-1 BIO101-1 BIO170-1 | CS201-2 BIO101-2 BIO170-2 | CS201-2 CS202-2
s081,Sophomores,CS201 CS202 BIO101,CS201-2 CS202-1 BIO101-1 CS160-1 BIO150-1 | CS201-2 CS202-1 BIO101-1 CS160-1 BIO150-2 | CS201-1 CS202-1 BIO101-2 CS160-1 BIO150-1 | CS201-1 CS202-2 BIO101-1 CS160-1 | CS201-1 CS202-1 BIO101-1 CS160-1 | CS201-2 CS202-1 BIO101-1 CS160-1 | CS201-2 CS202-1 BIO101-1 | CS201-1 CS202-1 | CS201-1 CS202-2
s082,First years,BIO101 BIO102 CS101,BIO101-1 BIO102-1 CS101-1 BIO150-2 BIO160-2 | BIO101-1 BIO102-1 CS101-1 BIO150-1 BIO160-2 | BIO101-2 BIO102-1 CS101-1 BIO150-2 | BIO101-1 CS101-2 BIO150-2 | BIO102-2 CS101-2
s083,Juniors,BIO301 BIO302 CS201,BIO301-2 BIO302-2 CS201-1 CS170-1 BIO160-2 | BIO301-1 BIO302-2 CS201-1 CS170-1 BIO160-2 | BIO301-2 BIO302-2 CS201-1 CS170-1 BIO160-1 | BIO301-2 BIO302-2 CS201-2 CS170-2 | BIO301-2 BIO302-2 CS201-1 CS170-1 | BIO301-2 BIO302-2 CS201-1 CS170-2 | BIO302-2 CS201-1 | BIO301-1 BIO302-2
s084,Juniors,BIO301 BIO302 CS201,BIO301-2 BIO302-1 CS201-1 BIO160-1 CS150-2 | BIO301-1 BIO302-2 CS201-1 BIO160-2 CS150-1 | BIO301-2 BIO302-1 CS201-2 BIO160-1 | BIO301-1 CS201-1 BIO160-2 | BIO301-1 CS201-1
s085,First years,BIO101 BIO102 CS101,BIO101-1 BIO102-1 CS101-1 CS160-1 BIO170-2 | BIO101-1 BIO102-1 CS101-2 CS160-2 BIO170-2 | BIO101-2 BIO102-1 CS101-2 CS160-1 BIO170-2 | BIO101-1 BIO102-1 CS101-1 CS160-1 | BIO101-2 BIO102-1 CS101-1 CS160-1 | BIO101-2 BIO102-1 | BIO102-1 CS101-2
s086,First years,CS101 CS102 BIO101,CS101-1 CS102-2 BIO101-2 CS160-1 BIO170-2 | CS101-1 CS102-1 BIO101-1 CS160-1 BIO170-1 | CS101-1 CS102-1 BIO101-1 CS160-1 | CS101-1 CS102-1 BIO101-2 CS160-1 | CS101-2 BIO101-2 | CS101-2 BIO101-1
s087,Sophomores,BIO201 BIO202 CS101,BIO201-2 BIO202-1 CS101-2 CS170-2 CS160-1 | BIO201-2 BIO202-1 CS101-2 CS170-1 CS160-1 | BIO201-2 BIO202-2 CS101-1 CS170-2 CS160-1 | BIO201-2 BIO202-2 CS101-1 CS170-2 | BIO201-1 BIO202-2 CS101-2 CS170-2 | BIO201-1 BIO202-1 | BIO201-2 CS101-1
s088,Juniors,CS301 CS302 BIO201,CS301-2 CS302-2 BIO201-2 CS150-1 BIO170-1 | CS301-1 CS302-2 BIO201-1 CS150-2 BIO170-2 | CS301-2 CS302-2 BIO201-1 CS150-1 | CS301-1 BIO201-2 CS150-2 | CS301-1 BIO201-1
s089,Sophomores,CS201 CS202 BIO101,CS201-1 CS202-1 BIO101-2 CS150-1 CS170-1 | CS201-2 CS202-2 BIO101-2 CS150-1 CS170-2 | CS201-1 CS202-1 BIO101-1 CS150-2 | CS201-1 CS202-1 BIO101-2 CS150-2 | CS202-1 BIO101-2 | CS202-2 BIO101-1
s090,Sophomores,CS201 CS202 BIO101,CS201-1 CS202-2 BIO101-2 CS150-1 BIO170-2 | CS201-1 CS202-1 BIO101-1 CS150-2 BIO170-1 | CS201-1 CS202-1 BIO101-1 CS150-2 BIO170-2 | CS201-1 CS202-1 BIO101-2 CS150-1 | CS201-2 CS202-2 BIO101-2 CS150-1 | CS201-1 CS202-2 BIO101-2 CS150-1 | CS201-1 CS202-2 BIO101-2 | CS202-1 BIO101-2 | CS201-2 BIO101-2
s091,Seniors,BIO401 BIO402 CS301,BIO401-1 BIO402-1 CS301-1 BIO160-2 BIO170-2 | BIO401-1 BIO402-2 CS301-1 BIO160-2 BIO170-2 | BIO401-1 BIO402-2 CS301-1 BIO160-2 | BIO402-2 CS301-1 BIO160-2 | BIO401-2 CS301-1
s092,Seniors,BIO401 BIO402 CS301,BIO401-1 BIO402-2 CS301-1 CS150-2 CS170-2 | BIO401-1 BIO402-2 CS301-2 CS150-1 CS170-1 | BIO401-1 BIO402-1 CS301-1 CS150-2 CS170-1 | BIO401-1 BIO402-1 CS301-1 CS150-2 | BIO401-1 BIO402-2 CS301-1 CS150-2 | BIO401-1 BIO402-2 CS301-2 CS150-1 | BIO402-2 CS301-1 | BIO401-2 CS301-2
s093,Sophomores,CS201 CS202 BIO101,CS201-2 CS202-1 BIO101-1 BIO170-1 BIO150-2 | CS201-2 CS202-2 BIO101-1 BIO170-2 BIO150-2 | CS201-2 CS202-2 BIO101-1 BIO170-2 | CS201-1 CS202-1 BIO101-1 BIO170-2 | CS202-1 BIO101-2 | CS201-1 BIO101-1
s094,First years,BIO101 BIO102 CS101,BIO101-1 BIO102-1 CS101-1 BIO160-2 BIO170-1 | BIO101-2 BIO102-1 CS101-1 BIO160-2 BIO170-2 | BIO101-2 BIO102-1 CS101-1 BIO160-2 | BIO101-2 BIO102-1 CS101-2 BIO160-2 | BIO101-1 CS101-2 | BIO101-1 BIO102-1
s095,Juniors,CS301 CS302 BIO201,CS301-1 CS302-2 BIO201-1 BIO170-2 CS160-2 | CS301-2 CS302-2 BIO201-1 BIO170-2 CS160-2 | CS301-1 CS302-2 BIO201-2 BIO170-2 CS160-1 | CS301-2 CS302-1 BIO201-2 BIO170-2 | CS301-1 CS302-2 BIO201-1 BIO170-2 | CS301-2 CS302-2 | CS301-1 BIO201-2
s096,Sophomores,CS201 CS202 BIO101,CS201-1 CS202-2 BIO101-1 BIO170-1 BIO150-1 | CS201-1 CS202-1 BIO101-1 BIO170-1 BIO150-2 | CS201-2 CS202-1 BIO101-1 BIO170-1 BIO150-1 | CS201-2 CS202-2 BIO101-2 BIO170-2 | CS201-2 CS202-2 BIO101-1 BIO170-2 | CS201-2 CS202-1 BIO101-2 BIO170-2 | CS202-2 BIO101-1 | CS201-2 BIO101-2
s097,Seniors,BIO401 BIO402 CS301,BIO401-1 BIO402-2 CS301-2 CS160-1 CS170-2 | BIO401-1 BIO402-2 CS301-1 CS160-1 CS170-1 | BIO401-1 BIO402-1 CS301-1 CS160-1 | BIO401-2 CS301-1 CS160-1 | BIO402-1 CS301-2
s098,Juniors,CS301 CS302 BIO201,CS301-2 CS302-1 BIO201-1 BIO170-2 BIO150-2 | CS301-2 CS302-2 BIO201-2 BIO170-2 BIO150-2 | CS301-2 CS302-2 BIO201-1 BIO170-1 | CS301-1 BIO201-2 BIO170-1 | CS301-2 CS302-1
s099,First years,BIO101 BIO102 CS101,BIO101-2 BIO102-1 CS101-1 CS170-2 BIO160-2 | BIO101-2 BIO102-1 CS101-1 CS170-1 BIO160-2 | BIO101-2 BIO102-1 CS101-2 CS170-2 BIO160-2 | BIO101-2 BIO102-1 CS101-2 CS170-2 | BIO101-2 BIO102-1 CS101-2 CS170-1 | BIO101-1 BIO102-1 CS101-2 CS170-2 | BIO102-2 CS101-2 | BIO101-1 CS101-2
s100,Seniors,CS401 CS402 BIO301,CS401-1 CS402-1 BIO301-2 BIO150-2 BIO170-2 | CS401-2 CS402-2 BIO301-2 BIO150-1 BIO170-1 | CS401-2 CS402-1 BIO301-2 BIO150-1 BIO170-2 | CS401-1 CS402-1 BIO301-2 BIO150-2 | CS401-2 CS402-2 BIO301-2 BIO150-2 | CS401-1 BIO301-1 | CS401-2 CS402-2
s101,Seniors,CS401 CS402 BIO301,CS401-1 CS402-2 BIO301-1 BIO160-2 BIO150-2 | CS401-1 CS402-1 BIO301-2 BIO160-2 BIO150-2 | CS401-1 CS402-1 BIO301-2 BIO160-2 | CS401-1 CS402-2 BIO301-1 BIO160-2 | CS401-2 BIO301-1 | CS401-1 BIO301-2
s102,First years,BIO101 BIO102 CS101,BIO101-2 BIO102-1 CS101-1 CS170-2 CS150-1 | BIO101-1 BIO102-1 CS101-1 CS170-2 CS150-2 | BIO101-2 BIO102-1 CS101-2 CS170-1 CS150-1 | BIO101-1 BIO102-1 CS101-2 CS170-2 | BIO101-1 BIO102-1 CS101-1 CS170-2 | BIO101-2 BIO102-1 CS101-2 CS170-2 | BIO101-2 BIO102-1 CS101-1 | BIO102-2 CS101-2 | BIO101-2 BIO102-1
s103,Sophomores,CS201 CS202 BIO101,CS201-1 CS202-1 BIO101-1 BIO170-1 BIO150-2 | CS201-2 CS202-1 BIO101-1 BIO170-2 BIO150-1 | CS201-2 CS202-1 BIO101-1 BIO170-1 | CS201-1 CS202-2 BIO101-2 BIO170-2 | CS202-2 BIO101-1 | CS201-1 BIO101-2
s104,Juniors,CS301 CS302 BIO201,CS301-2 CS302-2 BIO201-1 CS170-1 CS150-1 | CS301-2 CS302-2 BIO201-2 CS170-1 CS150-1 | CS301-1 CS302-2 BIO201-1 CS170-1 | CS301-2 CS302-1 BIO201-1 CS170-1 | CS301-1 BIO201-2 | CS301-2 CS302-1
s105,Juniors,CS301 CS302 BIO201,CS301-2 CS302-2 BIO201-2 BIO170-2 CS160-2 | CS301-1 CS302-2 BIO201-1 BIO170-2 CS160-2 | CS301-1 CS302-2 BIO201-1 BIO170-1 | CS301-1 CS302-2 BIO201-1 BIO170-2 | CS301-2 CS302-2 | CS301-1 BIO201-2
s106,Juniors,BIO301 BIO302 CS201,BIO301-2 BIO302-1 CS201-1 CS150-2 BIO170-1 | BIO301-2 BIO302-2 CS201-1 CS150-1 BIO170-1 | BIO301-2 BIO302-1 CS201-1 CS150-2 BIO170-2 | BIO301-1 BIO302-1 CS201-1 CS150-1 | BIO301-1 BIO302-2 CS201-2 CS150-1 | BIO301-1 BIO302-1 CS201-2 CS150-1 | BIO301-2 BIO302-1 | BIO302-1 CS201-1
s107,Seniors,BIO401 BIO402 CS301,BIO401-1 BIO402-1 CS301-1 BIO170-2 CS160-2 | BIO401-1 BIO402-1 CS301-2 BIO170-2 CS160-2 | BIO401-1 BIO402-2 CS301-2 BIO170-2 CS160-1 | BIO401-1 BIO402-2 CS301-1 BIO170-2 | BIO401-1 BIO402-1 CS301-2 BIO170-2 | BIO401-1 BIO402-2 CS301-2 BIO170-2 | BIO401-1 BIO402-1 CS301-2 | BIO402-1 CS301-1 | BIO401-2 CS301-1
s108,Seniors,BIO401 BIO402 CS301,BIO401-1 BIO402-2 CS301-2 CS160-1 CS150-1 | BIO401-1 BIO402-1 CS301-1 CS160-2 CS150-2 | BIO401-1 BIO402-2 CS301-2 CS160-1 | BIO402-1 CS301-1 CS160-1 | BIO401-1 BIO402-2
s109,Seniors,CS401 CS402 BIO301,CS401-2 CS402-2 BIO301-2 BIO160-1 CS170-1 | CS401-2 CS402-2 BIO301-2 BIO160-1 CS170-2 | CS401-1 CS402-2 BIO301-2 BIO160-1 | CS401-2 BIO301-2 BIO160-1 | CS402-1 BIO301-2
s110,Seniors,CS401 CS402 BIO301,CS401-1 CS402-2 BIO301-2 CS170-1 BIO160-1 | CS401-1 CS402-1 BIO301-2 CS170-1 BIO160-2 | CS401-1 CS402-2 BIO301-2 CS170-1 BIO160-2 | CS401-2 CS402-1 BIO301-2 CS170-1 | CS401-2 CS402-2 BIO301-2 CS170-1 | CS402-1 BIO301-2 | CS401-2 CS402-2
s111,Sophomores,CS201 CS202 BIO101,CS201-1 CS202-2 BIO101-1 BIO170-2 CS160-1 | CS201-1 CS202-1 BIO101-1 BIO170-2 CS160-1 | CS201-1 CS202-1 BIO101-1 BIO170-2 CS160-2 | CS201-1 CS202-2 BIO101-1 BIO170-1 | CS201-1 CS202-1 BIO101-2 BIO170-2 | CS201-2 BIO101-1 | CS202-1 BIO101-1
s112,Juniors,BIO301 BIO302 CS201,BIO301-2 BIO302-2 CS201-1 CS160-1 BIO170-1 | BIO301-1 BIO302-1 CS201-1 CS160-1 BIO170-2 | BIO301-2 BIO302-2 CS201-2 CS160-1 | BIO302-1 CS201-2 CS160-1 | BIO301-1 CS201-2
s113,Juniors,CS301 CS302 BIO201,CS301-1 CS302-2 BIO201-2 BIO160-1 CS150-2 | CS301-1 CS302-2 BIO201-1 BIO160-1 CS150-2
s114,First years,CS101 CS102 BIO101,CS101-1 CS102-2 BIO101-2 BIO160-2 BIO170-2 | CS101-2 CS102-2 BIO101-2 BIO160-2 BIO170-2
s115,Seniors,CS401 CS402 BIO301,CS401-1 CS402-2 BIO301-2 CS160-1 CS170-1 | CS401-1 CS402-2 BIO301-1 CS160-1 CS170-2 | CS401-1 CS402-2 BIO301-1 CS160-1 | CS401-1 CS402-2 BIO301-2 CS160-2 | CS401-1 BIO301-1 | CS401-1 CS402-2
s116,Sophomores,CS201 CS202 BIO101,CS201-1 CS202-1 BIO101-2 BIO170-2 CS150-2 | CS201-1 CS202-1 BIO101-2 BIO170-2 CS150-1 | CS201-1 CS202-2 BIO101-2 BIO170-2 CS150-1 | CS201-1 CS202-1 BIO101-2 BIO170-2 | CS201-2 CS202-2 BIO101-1 BIO170-2 | CS202-2 BIO101-1 | CS202-2 BIO101-2
s117,Sophomores,CS201 CS202 BIO101,CS201-1 CS202-1 BIO101-2 CS160-1 CS170-1 | CS201-2 CS202-1 BIO101-1 CS160-2 CS170-1 | CS201-2 CS202-1 BIO101-1 CS160-2 | CS202-1 BIO101-1 CS160-2 | CS202-1 BIO101-1
s118,Sophomores,CS201 CS202 BIO101,CS201-2 CS202-1 BIO101-1 BIO170-1 BIO150-1 | CS201-1 CS202-2 BIO101-1 BIO170-1 BIO150-2 | CS201-1 CS202-2 BIO101-1 BIO170-2 BIO150-1 | CS201-2 CS202-1 BIO101-2 BIO170-2 | CS201-2 CS202-2 BIO101-1 BIO170-1 | CS201-1 BIO101-1 | CS201-2 CS202-2
s119,First years,CS101 CS102 BIO101,CS101-1 CS102-1 BIO101-1 CS170-2 CS160-2 | CS101-2 CS102-1 BIO101-2 CS170-2 CS160-1 | CS101-1 CS102-1 BIO101-2 CS170-2 CS160-1 | CS101-2 CS102-1 BIO101-2 CS170-2 | CS101-1 CS102-1 BIO101-1 CS170-1 | CS101-2 CS102-2 BIO101-2 CS170-2 | CS101-1 CS102-1 | CS102-2 BIO101-2
s120,First years,CS101 CS102 BIO101,CS101-2 CS102-2 BIO101-2 BIO170-2 BIO160-2 | CS101-1 CS102-2 BIO101-2 BIO170-2 BIO160-2 | CS101-2 CS102-2 BIO101-2 BIO170-2 | CS102-1 BIO101-1 BIO170-1 | CS101-2 BIO101-1
s121,Juniors,CS301 CS302 BIO201,CS301-1 CS302-2 BIO201-2 BIO170-1 BIO150-1 | CS301-2 CS302-2 BIO201-1 BIO170-2 BIO150-2 | CS301-2 CS302-2 BIO201-2 BIO170-1 BIO150-1 | CS301-2 CS302-1 BIO201-2 BIO170-2 | CS301-2 CS302-2 BIO201-2 BIO170-2 | CS301-2 CS302-1 BIO201-2 BIO170-1 | CS301-2 CS302-1 BIO201-2 | CS302-2 BIO201-2 | CS301-2 BIO201-2
s122,First years,BIO101 BIO102 CS101,BIO101-2 BIO102-1 CS101-2 BIO170-2 BIO160-2 | BIO101-1 BIO102-1 CS101-2 BIO170-1 BIO160-2 | BIO101-1 BIO102-1 CS101-2 BIO170-2 BIO160-2 | BIO101-1 BIO102-1 CS101-1 BIO170-1 | BIO101-2 BIO102-1 CS101-2 BIO170-2 | BIO101-2 CS101-1 | BIO101-1 BIO102-1
s123,Sophomores,BIO201 BIO202 CS101,BIO201-1 BIO202-2 CS101-1 BIO150-2 CS170-1 | BIO201-2 BIO202-1 CS101-2 BIO150-2 CS170-2 | BIO201-1 BIO202-1 CS101-2 BIO150-2 CS170-2 | BIO201-2 BIO202-2 CS101-2 BIO150-2 | BIO201-2 BIO202-2 CS101-1 BIO150-1 | BIO201-1 BIO202-2 CS101-2 BIO150-2 | BIO201-2 BIO202-2 CS101-2 | BIO201-1 CS101-2 | BIO201-2 CS101-2
s124,Seniors,CS401 CS402 BIO301,CS401-1 CS402-2 BIO301-2 BIO170-1 BIO160-2 | CS401-1 CS402-1 BIO301-2 BIO170-2 BIO160-2
s125,First years,BIO101 BIO102 CS101,BIO101-2 BIO102-1 CS101-1 BIO160-2 CS170-2 | BIO101-1 BIO102-1 CS101-1 BIO160-2 CS170-1 | BIO101-1 BIO102-1 CS101-2 BIO160-2 CS170-1 | BIO101-2 BIO102-1 CS101-1 BIO160-2 | BIO101-2 BIO102-1 CS101-2 BIO160-2 | BIO101-1 BIO102-1 CS101-2 BIO160-2 | BIO102-2 CS101-1 | BIO102-1 CS101-2
s126,Seniors,CS401 CS402 BIO301,CS401-2 CS402-2 BIO301-1 CS150-1 CS170-2 | CS401-1 CS402-2 BIO301-2 CS150-1 CS170-1 | CS401-1 CS402-2 BIO301-2 CS150-2 CS170-2 | CS401-1 CS402-2 BIO301-2 CS150-2 | CS401-1 CS402-1 BIO301-2 CS150-2 | CS401-1 CS402-2 BIO301-1 CS150-2 | CS401-2 CS402-1 BIO301-2 | CS401-2 BIO301-1 | CS401-1 CS402-2
s127,Seniors,CS401 CS402 BIO301,CS401-1 CS402-2 BIO301-2 CS150-1 BIO160-2 | CS401-1 CS402-2 BIO301-1 CS150-1 BIO160-2 | CS401-1 CS402-2 BIO301-2 CS150-2 BIO160-1 | CS401-2 CS402-2 BIO301-2 CS150-1 | CS401-1 CS402-2 BIO301-1 CS150-2 | CS402-2 BIO301-1 | CS401-1 BIO301-1
s128,Juniors,CS301 CS302 BIO201,CS301-2 CS302-2 BIO201-2 CS170-2 CS150-1 | CS301-2 CS302-2 BIO201-1 CS170-2 CS150-1 | CS301-2 CS302-2 BIO201-1 CS170-2 | CS301-2 BIO201-1 CS170-1 | CS301-1 CS302-2
s129,Sophomores,CS201 CS202 BIO101,CS201-1 CS202-1 BIO101-2 CS170-1 CS160-1 | CS201-1 CS202-1 BIO101-1 CS170-1 CS160-1 | CS201-1 CS202-2 BIO101-1 CS170-2 CS160-1 | CS201-1 CS202-1 BIO101-2 CS170-1 | CS201-2 CS202-2 BIO101-1 CS170-1 | CS201-1 CS202-1 | CS201-2 BIO101-2
s130,Juniors,CS301 CS302 BIO201,CS301-2 CS302-2 BIO201-1 CS170-2 BIO150-1 | CS301-2 CS302-2 BIO201-1 CS170-1 BIO150-1 | CS301-2 CS302-1 BIO201-1 CS170-2 BIO150-2 | CS301-2 CS302-1 BIO201-1 CS170-2 | CS301-2 CS302-2 BIO201-2 CS170-1 | CS301-1 CS302-2 BIO201-2 CS170-1 | CS302-1 BIO201-1 | CS302-1 BIO201-2
s131,First years,BIO101 BIO102 CS101,BIO101-2 BIO102-1 CS101-1 CS160-1 BIO170-2 | BIO101-1 BIO102-1 CS101-1 CS160-1 BIO170-2 | BIO101-1 BIO102-1 CS101-2 CS160-2 | BIO101-2 BIO102-1 CS160-1 | BIO101-1 CS101-1
s132,Seniors,BIO401 BIO402 CS301,BIO401-1 BIO402-1 CS301-1 CS160-1 CS170-2 | BIO401-1 BIO402-2 CS301-2 CS160-1 CS170-1 | BIO401-1 BIO402-1 CS301-2 CS160-2 CS170-1 | BIO401-1 BIO402-1 CS301-2 CS160-1 | BIO401-1 BIO402-2 CS301-2 CS160-1 | BIO402-2 CS301-2 | BIO402-1 CS301-2
s133,Sophomores,CS201 CS202 BIO101,CS201-1 CS202-2 BIO101-2 BIO160-2 CS170-2 | CS201-1 CS202-2 BIO101-1 BIO160-2 CS170-2 | CS201-1 CS202-2 BIO101-2 BIO160-2 CS170-1 | CS201-1 CS202-1 BIO101-1 BIO160-2 | CS201-1 CS202-2 BIO101-1 BIO160-2 | CS201-1 CS202-1 BIO101-2 BIO160-2 | CS201-1 CS202-2 BIO101-2 | CS201-1 CS202-1 | CS201-1 BIO101-2
s134,Sophomores,BIO201 BIO202 CS101,BIO201-2 BIO202-2 CS101-1 BIO150-2 CS170-1 | BIO201-2 BIO202-2 CS101-2 BIO150-2 CS170-1 | BIO201-2 BIO202-1 CS101-2 BIO150-2 | BIO201-1 BIO202-2 CS101-1 BIO150-2 | BIO201-1 BIO202-1 | BIO201-1 CS101-1
s135,Sophomores,BIO201 BIO202 CS101,BIO201-2 BIO202-1 CS101-2 CS160-2 CS170-2 | BIO201-2 BIO202-1 CS101-2 CS160-1 CS170-2 | BIO201-2 BIO202-1 CS101-2 CS160-2 | BIO201-1 BIO202-1 CS101-2 CS160-2 | BIO201-2 BIO202-1 | BIO201-2 CS101-1
s136,Sophomores,CS201 CS202 BIO101,CS201-2 CS202-2 BIO101-2 CS160-1 CS150-1 | CS201-1 CS202-2 BIO101-2 CS160-1 CS150-1 | CS201-1 CS202-1 BIO101-1 CS160-2 | CS201-1 BIO101-1 CS160-2 | CS201-1 CS202-1
s137,First years,BIO101 BIO102 CS101,BIO101-1 BIO102-1 CS101-1 BIO150-1 BIO170-2 | BIO101-2 BIO102-1 CS101-1 BIO150-1 BIO170-2 | BIO101-1 BIO102-1 CS101-1 BIO150-2 | BIO101-1 BIO102-1 BIO150-2 | BIO102-1 CS101-1
s138,Seniors,BIO401 BIO402 CS301,BIO401-1 BIO402-1 CS301-1 BIO150-1 CS160-1 | BIO401-1 BIO402-2 CS301-2 BIO150-2 CS160-1 | BIO401-1 BIO402-2 CS301-1 BIO150-2 CS160-1 | BIO401-1 BIO402-2 CS301-2 BIO150-2 | BIO401-1 BIO402-2 CS301-1 BIO150-1 | BIO401-1 BIO402-1 CS301-1 BIO150-1 | BIO401-2 CS301-2 | BIO402-2 CS301-1
s139,Juniors,BIO301 BIO302 CS201,BIO301-2 BIO302-1 CS201-1 BIO160-2 CS150-1 | BIO301-2 BIO302-2 CS201-1 BIO160-1 CS150-2 | BIO301-1 BIO302-2 CS201-1 BIO160-2 CS150-1 | BIO301-2 BIO302-2 CS201-2 BIO160-1 | BIO301-2 BIO302-1 CS201-2 BIO160-1 | BIO301-1 BIO302-2 CS201-1 BIO160-2 | BIO301-2 BIO302-1 CS201-1 | BIO302-2 CS201-1 | BIO302-1 CS201-1
s140,Sophomores,BIO201 BIO202 CS101,BIO201-1 BIO202-2 CS101-2 BIO170-2 CS160-2 | BIO201-2 BIO202-2 CS101-1 BIO170-1 CS160-1 | BIO201-1 BIO202-2 CS101-1 BIO170-2 | BIO201-2 BIO202-1 BIO170-2 | BIO201-1 BIO202-2
s141,Sophomores,BIO201 BIO202 CS101,BIO201-1 BIO202-2 CS101-2 BIO170-1 BIO150-2 | BIO201-1 BIO202-2 CS101-1 BIO170-1 BIO150-1 | BIO201-2 BIO202-1 CS101-2 BIO170-1 | BIO201-1 CS101-2 BIO170-2 | BIO202-2 CS101-1
s142,First years,BIO101 BIO102 CS101,BIO101-2 BIO102-1 CS101-2 CS160-1 BIO170-2 | BIO101-1 BIO102-1 CS101-1 CS160-1 BIO170-2 | BIO101-1 BIO102-1 CS101-2 CS160-1 BIO170-2 | BIO101-1 BIO102-1 CS101-2 CS160-1 | BIO101-1 BIO102-1 CS101-1 CS160-1 | BIO101-1 BIO102-1 CS101-1 CS160-2 | BIO102-2 CS101-1 | BIO101-2 BIO102-1
s143,First years,BIO101 BIO102 CS101,BIO101-2 BIO102-1 CS101-2 BIO160-2 CS150-1 | BIO101-2 BIO102-1 CS101-1 BIO160-2 CS150-1
s144,First years,CS101 CS102 BIO101,CS101-1 CS102-1 BIO101-2 CS170-1 CS150-1 | CS101-1 CS102-2 BIO101-2 CS170-2 CS150-2 | CS101-2 CS102-2 BIO101-2 CS170-2 | CS101-2 CS102-1 BIO101-1 CS170-2 | CS101-2 BIO101-2 | CS101-2 CS102-1
s145,Seniors,BIO401 BIO402 CS301,BIO401-1 BIO402-2 CS301-1 BIO170-2 CS160-1 | BIO401-1 BIO402-1 CS301-1 BIO170-2 CS160-2 | BIO401-1 BIO402-1 CS301-1 BIO170-2 CS160-1 | BIO401-1 BIO402-2 CS301-1 BIO170-2 | BIO401-1 BIO402-1 CS301-1 BIO170-2 | BIO401-1 BIO402-2 CS301-2 BIO170-2 | BIO401-1 BIO402-1 CS301-2 | BIO401-1 BIO402-1 | BIO402-2 CS301-1
s146,Sophomores,BIO201 BIO202 CS101,BIO201-1 BIO202-2 CS101-2 CS170-1 BIO160-1 | BIO201-2 BIO202-2 CS101-1 CS170-1 BIO160-1 | BIO201-2 BIO202-1 CS101-2 CS170-1 | BIO201-1 BIO202-2 CS101-1 CS170-1 | BIO201-2 CS101-1 | BIO201-2 BIO202-1
s147,First years,BIO101 BIO102 CS101,BIO101-1 BIO102-1 CS101-1 CS160-1 BIO150-2 | BIO101-2 BIO102-1 CS101-1 CS160-1 BIO150-2 | BIO101-1 BIO102-1 CS101-1 CS160-1 | BIO101-1 CS101-1 CS160-2 | BIO101-2 BIO102-1
s148,Juniors,CS301 CS302 BIO201,CS301-2 CS302-1 BIO201-1 CS160-2 CS170-1 | CS301-2 CS302-2 BIO201-2 CS160-2 CS170-1 | CS301-2 CS302-2 BIO201-2 CS160-2 | CS301-2 CS302-1 CS160-2 | CS302-2 BIO201-2
s149,First years,BIO101 BIO102 CS101,BIO101-1 BIO102-1 CS101-1 BIO160-2 CS170-2 | BIO101-1 BIO102-1 CS101-2 BIO160-2 CS170-2 | BIO101-2 BIO102-1 CS101-2 BIO160-2 CS170-1 | BIO101-1 BIO102-1 CS101-2 BIO160-2 | BIO101-2 BIO102-1 CS101-1 BIO160-2 | BIO101-2 BIO102-1 CS101-2 BIO160-2 | BIO101-2 CS101-1 | BIO101-1 CS101-1
s150,Juniors,BIO301 BIO302 CS201,BIO301-2 BIO302-2 CS201-1 BIO170-1 CS150-1 | BIO301-2 BIO302-1 CS201-1 BIO170-1 CS150-2 | BIO301-1 BIO302-1 CS201-1 BIO170-2 CS150-2 | BIO301-2 BIO302-1 CS201-1 BIO170-2 | BIO301-1 BIO302-1 CS201-2 BIO170-2 | BIO301-1 BIO302-1 | BIO301-2 CS201-1
s151,Juniors,BIO301 BIO302 CS201,BIO301-2 BIO302-1 CS201-2 CS170-1 CS160-2 | BIO301-2 BIO302-1 CS201-1 CS170-1 CS160-2 | BIO301-1 BIO302-1 CS201-1 CS170-1 | BIO301-1 BIO302-2 CS170-1 | BIO302-1 CS201-2
s152,Seniors,BIO401 BIO402 CS301,BIO401-1 BIO402-2 CS301-1 BIO170-2 BIO160-2 | BIO401-1 BIO402-1 CS301-1 BIO170-2 BIO160-2
s153,Seniors,BIO401 BIO402 CS301,BIO401-1 BIO402-2 CS301-1 CS150-2 CS170-2 | BIO401-1 BIO402-1 CS301-1 CS150-2 CS170-2 | BIO401-1 BIO402-2 CS301-2 CS150-1 CS170-1 | BIO401-1 BIO402-2 CS301-1 CS150-2 | BIO401-1 BIO402-2 CS301-2 CS150-1 | BIO401-1 BIO402-1 | BIO402-1 CS301-1
s154,Sophomores,BIO201 BIO202 CS101,BIO201-1 BIO202-2 CS101-1 BIO160-1 BIO150-1 | BIO201-1 BIO202-2 CS101-2 BIO160-1 BIO150-2 | BIO201-2 BIO202-2 CS101-1 BIO160-1 BIO150-2 | BIO201-1 BIO202-1 CS101-2 BIO160-1 | BIO201-1 BIO202-2 CS101-1 BIO160-2 | BIO202-2 CS101-2 | BIO201-2 BIO202-2
s155,Sophomores,CS201 CS202 BIO101,CS201-1 CS202-2 BIO101-2 BIO170-2 BIO160-2 | CS201-1 CS202-2 BIO101-1 BIO170-2 BIO160-2 | CS201-1 CS202-1 BIO101-1 BIO170-2 BIO160-2 | CS201-1 CS202-2 BIO101-2 BIO170-2 | CS201-2 CS202-1 BIO101-1 BIO170-2 | CS201-1 CS202-2 BIO101-1 BIO170-2 | CS201-1 CS202-1 BIO101-2 | CS201-1 CS202-1 | CS201-1 CS202-2
s156,Sophomores,CS201 CS202 BIO101,CS201-1 CS202-2 BIO101-2 BIO150-2 BIO160-2 | CS201-1 CS202-1 BIO101-2 BIO150-2 BIO160-2 | CS201-1 CS202-2 BIO101-2 BIO150-1 BIO160-2 | CS201-1 CS202-2 BIO101-2 BIO150-1 | CS201-1 CS202-2 BIO101-2 BIO150-2 | CS201-2 CS202-1 BIO101-1 BIO150-1 | CS201-2 CS202-2 BIO101-2 | CS202-1 BIO101-1 | CS201-1 BIO101-2
s157,Sophomores,BIO201 BIO202 CS101,BIO201-2 BIO202-1 CS101-2 CS170-1 CS150-2 | BIO201-2 BIO202-2 CS101-1 CS170-2 CS150-1 | BIO201-1 BIO202-2 CS101-1 CS170-2 | BIO201-1 BIO202-2 CS170-2 | BIO202-2 CS101-1
s158,Juniors,CS301 CS302 BIO201,CS301-2 CS302-2 BIO201-2 BIO160-1 BIO150-2 | CS301-1 CS302-2 BIO201-2 BIO160-1 BIO150-2 | CS301-2 CS302-2 BIO201-2 BIO160-1 BIO150-1 | CS301-2 CS302-1 BIO201-2 BIO160-1 | CS301-2 CS302-2 BIO201-2 BIO160-1 | CS301-1 CS302-2 BIO201-1 BIO160-2 | CS301-1 CS302-2 | CS302-1 BIO201-2
s159,First years,CS101 CS102 BIO101,
s160,Sophomores,BIO201 BIO202 CS101,BIO201-1 BIO202-2 CS101-1 CS170-2 CS150-1 | BIO201-1 BIO202-2 CS101-2 CS170-2 CS150-2 | BIO201-1 BIO202-1 CS101-2 CS170-1 CS150-1 | BIO201-1 BIO202-2 CS101-2 CS170-1 | BIO201-2 BIO202-1 CS101-2 CS170-2 | BIO201-2 BIO202-2 | BIO201-1 CS101-1
