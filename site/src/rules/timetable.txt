# A made-up timetable. Each line has a route's flights in one direction, which are numbered upward
# from the first. Departures are local times, and the fare is in dollars, before the day's demand.
#
# Airline First From To   Takes  Fare  Days     Departures

heron     100   jfk  sfo   6:27   205  MTWTFSS  07:00 11:25 16:10 19:45
heron     110   sfo  jfk   5:34   205  MTWTFSS  06:15 08:50 13:20 22:15
heron     120   bos  sfo   6:41   285  MTWTFSS  07:35 17:50
heron     130   sfo  bos   5:38   285  MTWTFSS  08:05 22:40
heron     140   jfk  bos   1:14    60  MTWTFSS  08:10 12:30 16:05 18:55 22:40
heron     150   bos  jfk   1:19    60  MTWTFSS  05:30 08:45 13:20 17:10
heron     160   jfk  ord   2:43   115  MTWTFSS  08:20 17:35
heron     170   ord  jfk   2:12   115  MTWTFSS  07:05 14:10
heron     180   jfk  lhr   6:58   320  MTWTFSS  08:15 18:30 21:55
heron     190   lhr  jfk   7:56   320  MTWTFSS  08:40 12:05 17:15
heron     200   bos  lhr   6:32   345  MTWTFSS  19:20
heron     210   lhr  bos   7:33   345  MTWTFSS  11:10
heron     220   jfk  lis   6:49   315  MTWTFSS  20:10
heron     230   lis  jfk   7:58   315  MTWTFSS  11:45
heron     240   jfk  hnd  14:16   590  MTWTFSS  11:40
heron     250   hnd  jfk  12:52   590  MTWTFSS  10:55

ibis      300   dxb  lhr   7:44   290  MTWTFSS  02:35 07:45 14:20
ibis      310   lhr  dxb   6:56   290  MTWTFSS  09:05 13:40 21:30
ibis      320   dxb  lis   8:33   305  MTWTFSS  07:25
ibis      330   lis  dxb   7:41   305  MTWTFSS  13:55
ibis      340   dxb  jfk  14:22   530  MTWTFSS  02:20 08:30
ibis      350   jfk  dxb  12:38   530  MTWTFSS  11:20 22:50
ibis      360   dxb  bos  14:07   520  MTWTFSS  08:15
ibis      370   bos  dxb  12:14   520  MTWTFSS  22:10
ibis      380   dxb  sfo  15:54   610  MTWTFSS  08:50
ibis      390   sfo  dxb  15:43   610  MTWTFSS  15:40
ibis      400   dxb  del   3:13   130  MTWTFSS  03:40 09:55 21:50
ibis      410   del  dxb   3:52   130  MTWTFSS  04:15 10:35 21:25
ibis      420   dxb  ktm   4:04   165  MTWTFSS  01:45 11:20
ibis      430   ktm  dxb   4:58   165  MTWTFSS  08:55 18:40
ibis      440   dxb  hnd   9:24   455  MTWTFSS  08:05
ibis      450   hnd  dxb  11:42   455  MTWTFSS  00:10
ibis      460   dxb  syd  13:51   620  MTWTFSS  10:15
ibis      470   syd  dxb  14:27   620  MTWTFSS  21:10
ibis      480   del  ktm   1:41    75  MTWTFSS  07:00 11:40 15:25 19:20
ibis      490   ktm  del   1:54    75  MTWTFSS  09:45 14:30 18:35
ibis      500   del  lhr   9:38   385  MTWTFSS  06:50 14:05
ibis      510   lhr  del   8:27   385  MTWTFSS  10:00 20:45

kestrel   600   ord  bos   2:19   105  MTWTFSS  06:10 09:40 13:35 16:50 20:25
kestrel   610   bos  ord   2:51   105  MTWTFSS  06:00 09:15 13:05 16:40 19:55
kestrel   620   ord  sfo   4:47   140  MTWTFSS  07:15 08:45 12:10 15:40 19:35
kestrel   630   sfo  ord   4:18   140  MTWTFSS  06:20 09:30 13:05 23:00
kestrel   640   ord  jfk   2:14   100  MTWTFSS  06:30 13:45 19:20
kestrel   650   jfk  ord   2:41   100  MTWTFSS  06:05 12:50 19:40
kestrel   660   ord  den   2:44    90  MTWTFSS  08:55 16:15
kestrel   670   den  ord   2:26    90  MTWTFSS  09:10 15:55
kestrel   680   ord  hnl   9:12   330  MTWTFSS  10:05
kestrel   690   hnl  ord   8:04   330  MTWTFSS  17:10
kestrel   700   ord  lhr   7:47   350  MTWTFSS  17:45
kestrel   710   lhr  ord   8:49   350  MTWTFSS  10:20
kestrel   720   ord  hnd  13:08   565  MTWTFSS  12:25
kestrel   730   hnd  ord  11:46   565  MTWTFSS  17:40

lark      800   den  bos   3:52   120  MTWTFSS  06:45 10:20 16:35 23:55
lark      810   bos  den   4:38   120  MTWTFSS  06:25 11:45 18:20
lark      820   den  sfo   2:46    85  MTWTFSS  06:30 09:40 15:10 21:40
lark      830   sfo  den   2:34    85  MTWTFSS  05:45 12:15 19:30
lark      840   den  jfk   3:41   115  MTWTFSS  10:35 17:05
lark      850   jfk  den   4:31   115  MTWTFSS  06:30 15:55
lark      860   den  ord   2:24    80  MTWTFSS  07:20 13:10
lark      870   ord  den   2:42    80  MTWTFSS  07:10 18:45
lark      880   den  hnl   7:26   265  MTWTFSS  11:30
lark      890   hnl  den   6:43   265  MTWTFSS  20:15
lark      900   sfo  hnl   5:37   190  MTWTFSS  08:30 13:15 18:05
lark      910   hnl  sfo   5:08   190  MTWTFSS  07:15 13:40 22:20

petrel    1000  hnd  sfo   9:27   470  MTWTFSS  00:20 17:15
petrel    1010  sfo  hnd  11:14   470  MTWTFSS  11:55 16:30
petrel    1020  hnd  hnl   7:05   340  MTWTFSS  00:30 10:20 21:05
petrel    1030  hnl  hnd   8:46   340  MTWTFSS  11:20 16:45
petrel    1040  hnd  syd   9:39   420  MTWTFSS  08:35 22:20
petrel    1050  syd  hnd   9:47   420  MTWTFSS  11:50 21:40
petrel    1060  hnd  del  10:06   395  MTWTFSS  10:45
petrel    1070  del  hnd   7:38   395  MTWTFSS  19:10
petrel    1080  hnd  ktm   8:17   410  M-W-F-S  11:10
petrel    1090  ktm  hnd   6:24   410  M-W-F-S  23:30
petrel    1100  hnd  lhr  14:31   575  MTWTFSS  09:50
petrel    1110  lhr  hnd  13:44   575  MTWTFSS  13:15
petrel    1120  syd  sfo  13:36   640  MTWTFSS  11:15
petrel    1130  sfo  syd  14:58   640  MTWTFSS  22:35
petrel    1140  syd  hnl   9:44   405  MTWTFSS  18:50
petrel    1150  hnl  syd  10:31   405  MTWTFSS  12:45

tern      1200  kef  bos   5:44   185  MTWTFSS  10:30 17:00
tern      1210  bos  kef   5:09   185  MTWTFSS  13:15 20:05
tern      1220  kef  jfk   6:08   180  MTWTFSS  10:15 16:55
tern      1230  jfk  kef   5:41   180  MTWTFSS  12:40 19:30
tern      1240  kef  ord   6:39   205  MTWTFSS  16:45
tern      1250  ord  kef   6:17   205  MTWTFSS  17:55
tern      1260  kef  den   7:56   235  M--TF-S  16:50
tern      1270  den  kef   7:22   235  M--TF-S  15:50
tern      1280  kef  sfo   9:03   290  -T-TFSS  16:40
tern      1290  sfo  kef   8:36   290  -T-TFSS  13:30
tern      1300  kef  lhr   3:07   110  MTWTFSS  07:00 16:10
tern      1310  lhr  kef   3:14   110  MTWTFSS  06:25 12:50 20:35
tern      1320  kef  lis   4:18   130  MTWTFSS  07:20
tern      1330  lis  kef   4:27   130  MTWTFSS  11:40
tern      1340  lis  lhr   2:46    85  MTWTFSS  07:10 14:25 18:15
tern      1350  lhr  lis   2:41    85  MTWTFSS  08:15 11:50 19:40
