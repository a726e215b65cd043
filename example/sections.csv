section,course,capacity,meets
BIO101-1,BIO101,29,Tue Thu 16:00-17:15
BIO101-2,BIO101,29,Tue Thu 14:00-15:15
BIO102-1,BIO102,13,Tue Thu 11:00-12:15
BIO102-2,BIO102,13,Tue Thu 15:00-16:15
BIO150-1,BIO150,27,Mon Wed Fri 17:00-17:50
BIO150-2,BIO150,27,Mon Wed Fri 15:00-15:50
BIO160-1,BIO160,31,Tue Thu 15:00-16:15
BIO160-2,BIO160,31,Mon Wed Fri 12:00-12:50
BIO170-1,BIO170,30,Tue Thu 14:00-15:15
BIO170-2,BIO170,30,Mon Wed Fri 11:00-11:50
BIO201-1,BIO201,22,Mon Wed Fri 14:00-14:50
BIO201-2,BIO201,22,Tue Thu 11:00-12:15
BIO202-1,BIO202,11,Mon Wed Fri 08:00-08:50
BIO202-2,BIO202,11,Mon Wed Fri 16:00-16:50
BIO301-1,BIO301,20,Tue Thu 14:00-15:15
BIO301-2,BIO301,20,Mon Wed Fri 16:00-16:50
BIO302-1,BIO302,9,Tue Thu 10:00-11:15
BIO302-2,BIO302,9,Mon Wed Fri 11:00-11:50
BIO401-1,BIO401,13,Mon Wed Fri 10:00-10:50
BIO401-2,BIO401,13,Tue Thu 15:00-16:15
BIO402-1,BIO402,11,Tue Thu 15:00-16:15
BIO402-2,BIO402,11,Tue Thu 14:00-15:15
CS101-1,CS101,36,Mon Wed Fri 08:00-08:50
CS101-2,CS101,36,Mon Wed Fri 17:00-17:50
CS102-1,CS102,7,Mon Wed Fri 12:00-12:50
CS102-2,CS102,7,Tue Thu 17:00-18:15
CS150-1,CS150,25,Tue Thu 16:00-17:15
CS150-2,CS150,25,Mon Wed Fri 12:00-12:50
CS160-1,CS160,35,Mon Wed Fri 14:00-14:50
CS160-2,CS160,35,Tue Thu 13:00-14:15
CS170-1,CS170,36,Tue Thu 08:00-09:15
CS170-2,CS170,36,Tue Thu 09:00-10:15
CS201-1,CS201,28,Mon Wed Fri 13:00-13:50
CS201-2,CS201,28,Mon Wed Fri 12:00-12:50
CS202-1,CS202,17,Tue Thu 10:00-11:15
CS202-2,CS202,17,Tue Thu 12:00-13:15
CS301-1,CS301,23,Tue Thu 17:00-18:15
CS301-2,CS301,23,Mon Wed Fri 12:00-12:50
CS302-1,CS302,11,Tue Thu 17:00-18:15
CS302-2,CS302,11,Mon Wed Fri 08:00-08:50
CS401-1,CS401,11,Mon Wed Fri 08:00-08:50
CS401-2,CS401,11,Mon Wed Fri 12:00-12:50
CS402-1,CS402,10,Tue Thu 15:00-16:15
CS402-2,CS402,10,Mon Wed Fri 11:00-11:50
