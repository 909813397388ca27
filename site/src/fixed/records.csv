Lot,Trial,Treatment,Day,Time,Entry
L01,Turning of cherry,Turned every 1 h 30 min,1,08:00,Spread 3 cm deep on D1–2
L01,Turning of cherry,Turned every 1 h 30 min,3,08:17,Measured 26.8%
L01,Turning of cherry,Turned every 1 h 30 min,3,13:44,Rained on for 11 min
L01,Turning of cherry,Turned every 1 h 30 min,4,09:24,Missed a turning
L01,Turning of cherry,Turned every 1 h 30 min,4,10:54,Missed a turning
L01,Turning of cherry,Turned every 1 h 30 min,4,12:24,Missed a turning
L01,Turning of cherry,Turned every 1 h 30 min,4,13:54,Missed a turning
L01,Turning of cherry,Turned every 1 h 30 min,5,08:34,Measured 18.7%
L01,Turning of cherry,Turned every 1 h 30 min,7,08:55,Missed a turning
L01,Turning of cherry,Turned every 1 h 30 min,7,09:00,Measured 12.6%
L01,Turning of cherry,Turned every 1 h 30 min,7,10:25,Missed a turning
L01,Turning of cherry,Turned every 1 h 30 min,7,14:06,Measured 11.8%
L01,Turning of cherry,Turned every 1 h 30 min,7,15:24,Measured 11.5%
L01,Turning of cherry,Turned every 1 h 30 min,7,15:24,Cleared for storage
L02,Turning of cherry,Turned every 4 h,1,08:00,Spread 3 cm deep on D3–4
L02,Turning of cherry,Turned every 4 h,3,08:31,Measured 31.2%
L02,Turning of cherry,Turned every 4 h,3,13:44,Rained on for 11 min
L02,Turning of cherry,Turned every 4 h,4,12:50,Missed a turning
L02,Turning of cherry,Turned every 4 h,5,08:48,Measured 22.6%
L02,Turning of cherry,Turned every 4 h,7,09:16,Measured 15.4%
L02,Turning of cherry,Turned every 4 h,7,11:59,Missed a turning
L02,Turning of cherry,Turned every 4 h,9,09:50,Measured 12.3%
L02,Turning of cherry,Turned every 4 h,9,13:06,Measured 11.6%
L02,Turning of cherry,Turned every 4 h,9,13:40,Rained on for 24 min
L02,Turning of cherry,Turned every 4 h,10,10:47,Measured 12.0%
L02,Turning of cherry,Turned every 4 h,10,12:04,Measured 11.8%
L02,Turning of cherry,Turned every 4 h,10,12:04,Cleared for storage
L03,Depth of parchment,2 cm deep,1,10:00,Spread 2 cm deep on B1–3
L03,Depth of parchment,2 cm deep,3,10:19,Measured 16.2%
L03,Depth of parchment,2 cm deep,3,14:11,Missed a turning
L03,Depth of parchment,2 cm deep,4,12:49,Measured 11.7%
L03,Depth of parchment,2 cm deep,4,14:07,Measured 11.3%
L03,Depth of parchment,2 cm deep,4,14:07,Cleared for storage
L04,Depth of parchment,6 cm deep,1,10:00,Spread 6 cm deep on F1
L04,Depth of parchment,6 cm deep,3,10:36,Measured 25.9%
L04,Depth of parchment,6 cm deep,3,13:44,Rained on for 21 min
L04,Depth of parchment,6 cm deep,4,14:23,Missed a turning
L04,Depth of parchment,6 cm deep,5,09:19,Measured 18.3%
L04,Depth of parchment,6 cm deep,7,09:37,Measured 13.9%
L04,Depth of parchment,6 cm deep,7,09:54,Missed a turning
L04,Depth of parchment,6 cm deep,7,11:54,Missed a turning
L04,Depth of parchment,6 cm deep,8,12:18,Measured 12.1%
L04,Depth of parchment,6 cm deep,8,13:57,Missed a turning
L04,Depth of parchment,6 cm deep,8,15:42,Measured 11.6%
L04,Depth of parchment,6 cm deep,8,17:01,Measured 11.4%
L04,Depth of parchment,6 cm deep,8,17:01,Cleared for storage
L05,Shade on parchment,Open sun,2,09:00,Spread 3 cm deep on E1–2
L05,Shade on parchment,Open sun,3,13:44,Rained on for 11 min
L05,Shade on parchment,Open sun,4,09:16,Measured 20.2%
L05,Shade on parchment,Open sun,4,15:10,Missed a turning
L05,Shade on parchment,Open sun,6,09:36,Measured 12.0%
L05,Shade on parchment,Open sun,6,10:52,Measured 11.8%
L05,Shade on parchment,Open sun,6,10:52,Cleared for storage
L06,Shade on parchment,Under the net,2,09:00,Spread 3 cm deep on G3–4
L06,Shade on parchment,Under the net,3,13:44,Rained on for 10 min
L06,Shade on parchment,Under the net,4,09:29,Measured 28.8%
L06,Shade on parchment,Under the net,4,15:02,Missed a turning
L06,Shade on parchment,Under the net,6,09:51,Measured 19.7%
L06,Shade on parchment,Under the net,7,08:21,Missed a turning
L06,Shade on parchment,Under the net,7,10:21,Missed a turning
L06,Shade on parchment,Under the net,8,10:06,Measured 14.9%
L06,Shade on parchment,Under the net,9,13:40,Rained on for 9 min
L06,Shade on parchment,Under the net,10,10:21,Measured 12.7%
L06,Shade on parchment,Under the net,10,17:04,Measured 12.0%
L06,Shade on parchment,Under the net,11,07:30,Measured 12.1%
L06,Shade on parchment,Under the net,11,10:46,Measured 11.7%
L06,Shade on parchment,Under the net,11,12:01,Measured 11.6%
L06,Shade on parchment,Under the net,11,12:01,Cleared for storage
L07,Two varieties,Variety 74110,2,14:00,Spread 3 cm deep on C1–2
L07,Two varieties,Variety 74110,3,13:44,Rained on for 23 min
L07,Two varieties,Variety 74110,4,14:22,Measured 21.1%
L07,Two varieties,Variety 74110,4,15:32,Missed a turning
L07,Two varieties,Variety 74110,6,14:43,Measured 12.3%
L07,Two varieties,Variety 74110,7,07:21,Measured 11.7%
L07,Two varieties,Variety 74110,7,08:42,Measured 11.8%
L07,Two varieties,Variety 74110,7,08:42,Cleared for storage
L08,Two varieties,Variety 74158,2,14:00,Spread 3 cm deep on E3–4
L08,Two varieties,Variety 74158,3,13:44,Rained on for 11 min
L08,Two varieties,Variety 74158,4,14:38,Measured 21.0%
L08,Two varieties,Variety 74158,4,15:31,Missed a turning
L08,Two varieties,Variety 74158,6,14:57,Measured 12.4%
L08,Two varieties,Variety 74158,7,08:55,Missed a turning
L08,Two varieties,Variety 74158,7,10:55,Missed a turning
L08,Two varieties,Variety 74158,7,12:26,Measured 11.9%
L08,Two varieties,Variety 74158,7,13:43,Measured 11.5%
L08,Two varieties,Variety 74158,7,13:43,Cleared for storage
L09,Washed or honey,Washed,3,15:45,Spread 3 cm deep on A3–4
L09,Washed or honey,Washed,4,15:40,Missed a turning
L09,Washed or honey,Washed,5,16:03,Measured 23.3%
L09,Washed or honey,Washed,7,09:10,Missed a turning
L09,Washed or honey,Washed,7,11:10,Missed a turning
L09,Washed or honey,Washed,7,16:22,Measured 15.1%
L09,Washed or honey,Washed,8,14:04,Missed a turning
L09,Washed or honey,Washed,9,10:28,Measured 12.0%
L09,Washed or honey,Washed,9,11:46,Measured 11.9%
L09,Washed or honey,Washed,9,11:46,Cleared for storage
L10,Washed or honey,Honey,3,15:45,Spread 3 cm deep on C3–4
L10,Washed or honey,Honey,5,16:22,Measured 25.7%
L10,Washed or honey,Honey,7,09:52,Missed a turning
L10,Washed or honey,Honey,7,11:52,Missed a turning
L10,Washed or honey,Honey,7,16:51,Measured 15.9%
L10,Washed or honey,Honey,8,14:19,Missed a turning
L10,Washed or honey,Honey,9,12:48,Measured 11.8%
L10,Washed or honey,Honey,9,13:40,Rained on for 16 min
L10,Washed or honey,Honey,10,08:59,Measured 12.3%
L10,Washed or honey,Honey,10,12:40,Measured 11.4%
L10,Washed or honey,Honey,10,14:22,Measured 11.3%
L10,Washed or honey,Honey,10,14:22,Cleared for storage
L11,Shade on honey,Open sun,4,10:00,Spread 3 cm deep on F2–3
L11,Shade on honey,Open sun,4,15:17,Missed a turning
L11,Shade on honey,Open sun,6,10:17,Measured 26.8%
L11,Shade on honey,Open sun,7,08:58,Missed a turning
L11,Shade on honey,Open sun,7,10:58,Missed a turning
L11,Shade on honey,Open sun,8,10:38,Measured 16.6%
L11,Shade on honey,Open sun,8,14:08,Missed a turning
L11,Shade on honey,Open sun,9,13:40,Rained on for 20 min
L11,Shade on honey,Open sun,10,11:05,Measured 12.8%
L11,Shade on honey,Open sun,10,15:52,Measured 12.1%
L11,Shade on honey,Open sun,11,07:47,Measured 12.1%
L11,Shade on honey,Open sun,11,11:18,Measured 11.3%
L11,Shade on honey,Open sun,11,12:38,Measured 11.4%
L11,Shade on honey,Open sun,11,12:38,Cleared for storage
L12,Shade on honey,Under the net,4,10:00,Spread 3 cm deep on G1–2
L12,Shade on honey,Under the net,4,15:24,Missed a turning
L12,Shade on honey,Under the net,6,10:31,Measured 31.5%
L12,Shade on honey,Under the net,7,08:30,Missed a turning
L12,Shade on honey,Under the net,7,10:30,Missed a turning
L12,Shade on honey,Under the net,8,10:53,Measured 21.3%
L12,Shade on honey,Under the net,9,13:40,Rained on for 9 min
L12,Shade on honey,Under the net,10,11:20,Measured 15.6%
L12,Shade on honey,Under the net,11,13:22,Rained on for 9 min
L12,Shade on honey,Under the net,12,11:34,Measured 12.7%
L12,Shade on honey,Under the net,12,15:00,Missed a turning
L12,Shade on honey,Under the net,13,10:03,Measured 12.2%
L12,Shade on honey,Under the net,13,13:14,Rained on for 7 min
L12,Shade on honey,Under the net,13,13:29,Measured 12.0%
L12,Shade on honey,Under the net,13,14:44,Measured 11.8%
L12,Shade on honey,Under the net,13,14:44,Cleared for storage
L13,Depth of honey,2 cm deep,7,09:00,Spread 2 cm deep on B1–3
L13,Depth of honey,2 cm deep,7,11:59,Missed a turning
L13,Depth of honey,2 cm deep,8,14:38,Missed a turning
L13,Depth of honey,2 cm deep,9,09:18,Measured 23.7%
L13,Depth of honey,2 cm deep,9,13:40,Rained on for 13 min
L13,Depth of honey,2 cm deep,10,12:57,Missed a turning
L13,Depth of honey,2 cm deep,11,09:36,Measured 14.0%
L13,Depth of honey,2 cm deep,11,13:22,Rained on for 7 min
L13,Depth of honey,2 cm deep,11,14:02,Missed a turning
L13,Depth of honey,2 cm deep,12,09:39,Measured 11.8%
L13,Depth of honey,2 cm deep,12,10:57,Measured 11.8%
L13,Depth of honey,2 cm deep,12,10:57,Cleared for storage
L14,Depth of honey,3 cm deep,7,09:00,Spread 3 cm deep on C1–2
L14,Depth of honey,3 cm deep,7,11:59,Missed a turning
L14,Depth of honey,3 cm deep,8,14:20,Missed a turning
L14,Depth of honey,3 cm deep,9,09:33,Measured 27.7%
L14,Depth of honey,3 cm deep,9,13:40,Rained on for 16 min
L14,Depth of honey,3 cm deep,11,09:51,Measured 16.6%
L14,Depth of honey,3 cm deep,11,13:22,Rained on for 8 min
L14,Depth of honey,3 cm deep,13,09:39,Measured 12.4%
L14,Depth of honey,3 cm deep,13,13:00,Measured 11.4%
L14,Depth of honey,3 cm deep,13,13:14,Rained on for 16 min
L14,Depth of honey,3 cm deep,13,16:21,Measured 12.0%
L14,Depth of honey,3 cm deep,14,07:21,Measured 12.2%
L14,Depth of honey,3 cm deep,14,10:42,Measured 11.6%
L14,Depth of honey,3 cm deep,14,11:58,Measured 11.4%
L14,Depth of honey,3 cm deep,14,11:58,Cleared for storage
