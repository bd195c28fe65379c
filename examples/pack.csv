time,cell_joint,coolant
2026-01-05 00:00,6.55,7.36
2026-01-05 00:10,5.41,6.73
2026-01-05 00:20,4.72,6.16
2026-01-05 00:30,4.07,5.60
2026-01-05 00:40,3.53,5.09
2026-01-05 00:50,3.15,4.64
2026-01-05 01:00,2.69,4.15
2026-01-05 01:10,2.50,3.83
2026-01-05 01:20,2.39,3.53
2026-01-05 01:30,2.25,3.23
2026-01-05 01:40,2.11,3.03
2026-01-05 01:50,1.95,2.87
2026-01-05 02:00,1.95,2.67
2026-01-05 02:10,1.81,2.44
2026-01-05 02:20,1.79,2.33
2026-01-05 02:30,1.83,2.24
2026-01-05 02:40,1.73,2.19
2026-01-05 02:50,1.70,2.08
2026-01-05 03:00,1.80,1.96
2026-01-05 03:10,1.79,2.03
2026-01-05 03:20,1.67,1.94
2026-01-05 03:30,1.84,1.91
2026-01-05 03:40,1.93,1.95
2026-01-05 03:50,2.00,2.00
2026-01-05 04:00,2.12,2.01
2026-01-05 04:10,2.11,1.98
2026-01-05 04:20,2.23,2.06
2026-01-05 04:30,2.25,2.09
2026-01-05 04:40,2.32,2.19
2026-01-05 04:50,2.59,2.21
2026-01-05 05:00,2.52,2.40
2026-01-05 05:10,2.86,2.51
2026-01-05 05:20,2.76,2.50
2026-01-05 05:30,2.96,2.76
2026-01-05 05:40,3.28,2.85
2026-01-05 05:50,3.38,3.00
2026-01-05 06:00,3.65,3.15
2026-01-05 06:10,3.75,3.30
2026-01-05 06:20,3.79,3.49
2026-01-05 06:30,12.78,4.34
2026-01-05 06:40,20.05,5.82
2026-01-05 06:50,30.92,8.08
2026-01-05 07:00,40.46,10.67
2026-01-05 07:10,42.25,13.14
2026-01-05 07:20,34.88,14.41
2026-01-05 07:30,30.75,15.14
2026-01-05 07:40,28.70,15.61
2026-01-05 07:50,26.82,15.75
2026-01-05 08:00,23.77,15.68
2026-01-05 08:10,22.00,15.46
2026-01-05 08:20,18.28,14.93
2026-01-05 08:30,15.38,14.37
2026-01-05 08:40,13.54,13.71
2026-01-05 08:50,12.09,13.03
2026-01-05 09:00,11.11,12.44
2026-01-05 09:10,10.43,11.90
2026-01-05 09:20,10.07,11.45
2026-01-05 09:30,9.85,11.11
2026-01-05 09:40,9.82,10.82
2026-01-05 09:50,9.64,10.58
2026-01-05 10:00,9.72,10.49
2026-01-05 10:10,12.34,10.58
2026-01-05 10:20,13.51,10.83
2026-01-05 10:30,15.49,11.25
2026-01-05 10:40,17.87,11.88
2026-01-05 10:50,19.22,12.42
2026-01-05 11:00,19.17,12.90
2026-01-05 11:10,19.25,13.40
2026-01-05 11:20,20.63,13.88
2026-01-05 11:30,18.31,14.08
2026-01-05 11:40,16.72,14.19
2026-01-05 11:50,15.63,14.10
2026-01-05 12:00,14.85,14.03
2026-01-05 12:10,14.34,14.05
2026-01-05 12:20,14.11,13.88
2026-01-05 12:30,13.81,13.74
2026-01-05 12:40,13.65,13.72
2026-01-05 12:50,13.55,13.71
2026-01-05 13:00,13.64,13.70
2026-01-05 13:10,13.66,13.74
2026-01-05 13:20,13.58,13.76
2026-01-05 13:30,14.00,13.76
2026-01-05 13:40,13.88,13.84
2026-01-05 13:50,14.02,13.91
2026-01-05 14:00,14.14,14.00
2026-01-05 14:10,14.32,13.98
2026-01-05 14:20,14.20,14.10
2026-01-05 14:30,14.40,14.16
2026-01-05 14:40,14.39,14.17
2026-01-05 14:50,14.57,14.26
2026-01-05 15:00,14.57,14.39
2026-01-05 15:10,14.69,14.42
2026-01-05 15:20,14.66,14.54
2026-01-05 15:30,14.87,14.55
2026-01-05 15:40,14.81,14.64
2026-01-05 15:50,14.91,14.73
2026-01-05 16:00,14.84,14.68
2026-01-05 16:10,14.93,14.62
2026-01-05 16:20,14.79,14.71
2026-01-05 16:30,14.78,14.74
2026-01-05 16:40,14.98,14.76
2026-01-05 16:50,14.71,14.71
2026-01-05 17:00,14.79,14.71
2026-01-05 17:10,14.76,14.65
2026-01-05 17:20,18.67,15.09
2026-01-05 17:30,21.99,15.65
2026-01-05 17:40,23.18,16.23
2026-01-05 17:50,22.91,16.63
2026-01-05 18:00,20.51,16.77
2026-01-05 18:10,18.82,16.67
2026-01-05 18:20,17.56,16.49
2026-01-05 18:30,16.52,16.25
2026-01-05 18:40,15.90,15.96
2026-01-05 18:50,15.19,15.69
2026-01-05 19:00,14.64,15.29
2026-01-05 19:10,14.20,15.08
2026-01-05 19:20,13.78,14.71
2026-01-05 19:30,13.67,14.49
2026-01-05 19:40,13.34,14.22
2026-01-05 19:50,13.11,13.88
2026-01-05 20:00,12.94,13.65
2026-01-05 20:10,12.60,13.41
2026-01-05 20:20,12.36,13.20
2026-01-05 20:30,12.18,13.00
2026-01-05 20:40,11.91,12.79
2026-01-05 20:50,11.84,12.49
2026-01-05 21:00,11.75,12.35
2026-01-05 21:10,11.36,12.12
2026-01-05 21:20,11.35,11.94
2026-01-05 21:30,11.20,11.79
2026-01-05 21:40,11.05,11.60
2026-01-05 21:50,10.81,11.30
2026-01-05 22:00,10.66,11.24
2026-01-05 22:10,10.40,10.98
2026-01-05 22:20,10.38,10.75
2026-01-05 22:30,10.10,10.73
2026-01-05 22:40,10.03,10.45
2026-01-05 22:50,9.76,10.32
2026-01-05 23:00,9.49,10.10
2026-01-05 23:10,9.42,9.97
2026-01-05 23:20,9.23,9.76
2026-01-05 23:30,9.01,9.59
2026-01-05 23:40,8.99,9.45
2026-01-05 23:50,8.73,9.25
2026-01-06 00:00,8.69,9.03
2026-01-06 00:10,8.56,9.01
2026-01-06 00:20,8.50,8.86
2026-01-06 00:30,8.26,8.73
2026-01-06 00:40,8.01,8.62
2026-01-06 00:50,8.06,8.42
2026-01-06 01:00,8.03,8.41
2026-01-06 01:10,7.75,8.19
2026-01-06 01:20,7.78,8.12
2026-01-06 01:30,7.66,7.98
2026-01-06 01:40,7.76,7.97
2026-01-06 01:50,7.47,7.79
2026-01-06 02:00,7.63,7.80
2026-01-06 02:10,7.39,7.71
2026-01-06 02:20,7.27,7.61
2026-01-06 02:30,7.39,7.61
2026-01-06 02:40,7.32,7.54
2026-01-06 02:50,7.40,7.52
2026-01-06 03:00,7.41,7.49
2026-01-06 03:10,7.35,7.50
2026-01-06 03:20,7.40,7.42
2026-01-06 03:30,7.38,7.46
2026-01-06 03:40,7.45,7.47
2026-01-06 03:50,7.49,7.43
2026-01-06 04:00,7.59,7.55
2026-01-06 04:10,7.65,7.54
2026-01-06 04:20,7.73,7.56
2026-01-06 04:30,7.71,7.68
2026-01-06 04:40,7.80,7.61
2026-01-06 04:50,7.90,7.85
2026-01-06 05:00,8.05,7.81
2026-01-06 05:10,8.15,7.98
2026-01-06 05:20,8.36,8.06
2026-01-06 05:30,8.56,8.19
2026-01-06 05:40,8.60,8.30
2026-01-06 05:50,8.87,8.44
2026-01-06 06:00,8.98,8.49
2026-01-06 06:10,9.06,8.71
2026-01-06 06:20,14.42,9.31
2026-01-06 06:30,16.73,9.99
2026-01-06 06:40,18.10,10.75
2026-01-06 06:50,16.13,11.21
2026-01-06 07:00,14.63,11.50
2026-01-06 07:10,13.63,11.60
2026-01-06 07:20,12.97,11.67
2026-01-06 07:30,12.52,11.73
2026-01-06 07:40,12.23,11.74
2026-01-06 07:50,25.19,12.93
2026-01-06 08:00,30.01,14.35
2026-01-06 08:10,33.54,15.86
2026-01-06 08:20,41.19,17.94
2026-01-06 08:30,33.81,18.82
2026-01-06 08:40,28.53,19.22
2026-01-06 08:50,24.52,19.09
2026-01-06 09:00,21.56,18.75
2026-01-06 09:10,19.56,18.45
2026-01-06 09:20,25.63,18.60
2026-01-06 09:30,27.39,18.99
2026-01-06 09:40,28.60,19.44
2026-01-06 09:50,32.51,20.21
2026-01-06 10:00,36.39,21.20
2026-01-06 10:10,36.96,22.01
2026-01-06 10:20,35.40,22.62
2026-01-06 10:30,36.24,23.20
2026-01-06 10:40,50.31,25.02
2026-01-06 10:50,58.74,27.24
2026-01-06 11:00,58.50,29.05
2026-01-06 11:10,58.29,30.59
2026-01-06 11:20,64.57,32.36
2026-01-06 11:30,71.68,34.43
2026-01-06 11:40,61.30,35.31
2026-01-06 11:50,52.46,35.24
2026-01-06 12:00,47.22,34.74
2026-01-06 12:10,44.87,34.15
2026-01-06 12:20,42.59,33.42
2026-01-06 12:30,39.21,32.49
2026-01-06 12:40,37.70,31.62
2026-01-06 12:50,39.05,31.09
2026-01-06 13:00,41.08,30.85
2026-01-06 13:10,40.54,30.57
2026-01-06 13:20,38.57,30.19
2026-01-06 13:30,38.51,29.90
2026-01-06 13:40,40.76,29.76
2026-01-06 13:50,39.16,29.69
2026-01-06 14:00,36.40,29.31
2026-01-06 14:10,34.24,28.83
2026-01-06 14:20,34.54,28.52
2026-01-06 14:30,39.37,28.68
2026-01-06 14:40,40.44,28.81
2026-01-06 14:50,39.35,28.88
2026-01-06 15:00,40.17,29.04
2026-01-06 15:10,43.64,29.48
2026-01-06 15:20,45.14,30.02
2026-01-06 15:30,43.51,30.19
2026-01-06 15:40,37.21,29.79
2026-01-06 15:50,32.50,29.07
2026-01-06 16:00,28.94,28.20
2026-01-06 16:10,26.51,27.19
2026-01-06 16:20,24.44,26.23
2026-01-06 16:30,25.22,25.42
2026-01-06 16:40,26.68,24.95
2026-01-06 16:50,27.35,24.67
2026-01-06 17:00,28.19,24.35
2026-01-06 17:10,28.42,24.18
2026-01-06 17:20,30.65,24.28
2026-01-06 17:30,32.76,24.51
2026-01-06 17:40,32.83,24.67
2026-01-06 17:50,31.64,24.69
2026-01-06 18:00,31.78,24.78
2026-01-06 18:10,33.51,24.92
2026-01-06 18:20,34.10,25.12
2026-01-06 18:30,34.25,25.31
2026-01-06 18:40,34.10,25.40
2026-01-06 18:50,36.54,25.64
2026-01-06 19:00,39.42,26.12
2026-01-06 19:10,39.30,26.42
2026-01-06 19:20,37.26,26.63
2026-01-06 19:30,37.35,26.60
2026-01-06 19:40,39.66,26.87
2026-01-06 19:50,40.64,27.14
2026-01-06 20:00,42.10,27.44
2026-01-06 20:10,43.06,27.78
2026-01-06 20:20,48.25,28.59
2026-01-06 20:30,54.08,29.71
2026-01-06 20:40,54.68,30.65
2026-01-06 20:50,51.40,31.03
2026-01-06 21:00,52.04,31.53
2026-01-06 21:10,56.83,32.29
2026-01-06 21:20,58.82,33.08
2026-01-06 21:30,55.68,33.31
2026-01-06 21:40,44.75,32.56
2026-01-06 21:50,36.63,31.30
2026-01-06 22:00,30.76,29.62
2026-01-06 22:10,26.29,27.79
2026-01-06 22:20,22.78,26.05
2026-01-06 22:30,20.26,24.35
2026-01-06 22:40,18.19,22.62
2026-01-06 22:50,16.75,21.19
2026-01-06 23:00,15.62,19.88
2026-01-06 23:10,14.69,18.74
2026-01-06 23:20,14.01,17.67
2026-01-06 23:30,13.52,16.75
2026-01-06 23:40,12.95,15.99
2026-01-06 23:50,12.58,15.31
2026-01-07 00:00,12.24,14.61
2026-01-07 00:10,12.05,14.09
2026-01-07 00:20,11.75,13.64
2026-01-07 00:30,11.58,13.16
2026-01-07 00:40,11.16,12.80
2026-01-07 00:50,11.08,12.38
2026-01-07 01:00,10.96,12.15
2026-01-07 01:10,10.88,11.98
2026-01-07 01:20,10.73,11.61
2026-01-07 01:30,10.60,11.39
2026-01-07 01:40,10.52,11.30
2026-01-07 01:50,10.48,11.05
2026-01-07 02:00,10.41,10.92
2026-01-07 02:10,10.18,10.81
2026-01-07 02:20,10.25,10.73
2026-01-07 02:30,10.15,10.51
2026-01-07 02:40,10.16,10.56
2026-01-07 02:50,10.08,10.41
2026-01-07 03:00,10.05,10.28
2026-01-07 03:10,10.10,10.24
2026-01-07 03:20,10.04,10.24
2026-01-07 03:30,9.93,10.21
2026-01-07 03:40,10.06,10.14
2026-01-07 03:50,10.01,10.15
2026-01-07 04:00,10.11,10.13
2026-01-07 04:10,10.14,10.14
2026-01-07 04:20,10.04,10.21
2026-01-07 04:30,10.30,10.14
2026-01-07 04:40,10.26,10.24
2026-01-07 04:50,10.46,10.23
2026-01-07 05:00,10.53,10.32
2026-01-07 05:10,10.47,10.40
2026-01-07 05:20,10.60,10.46
2026-01-07 05:30,10.78,10.52
2026-01-07 05:40,10.74,10.69
2026-01-07 05:50,11.09,10.78
2026-01-07 06:00,11.11,10.85
2026-01-07 06:10,11.29,10.85
2026-01-07 06:20,11.35,11.05
2026-01-07 06:30,11.46,11.17
2026-01-07 06:40,11.58,11.37
2026-01-07 06:50,11.92,11.45
2026-01-07 07:00,12.06,11.53
2026-01-07 07:10,12.21,11.75
2026-01-07 07:20,12.51,11.94
2026-01-07 07:30,17.84,12.58
2026-01-07 07:40,24.57,13.68
2026-01-07 07:50,28.83,15.11
2026-01-07 08:00,29.44,16.26
2026-01-07 08:10,29.73,17.24
2026-01-07 08:20,32.42,18.29
2026-01-07 08:30,35.66,19.53
2026-01-07 08:40,36.05,20.62
2026-01-07 08:50,34.58,21.27
2026-01-07 09:00,32.22,21.73
2026-01-07 09:10,32.39,22.16
2026-01-07 09:20,32.04,22.32
2026-01-07 09:30,30.39,22.45
2026-01-07 09:40,28.94,22.51
2026-01-07 09:50,32.58,22.87
2026-01-07 10:00,36.54,23.47
2026-01-07 10:10,37.48,24.10
2026-01-07 10:20,36.75,24.55
2026-01-07 10:30,37.94,25.07
2026-01-07 10:40,41.75,25.86
2026-01-07 10:50,44.14,26.75
2026-01-07 11:00,42.66,27.37
2026-01-07 11:10,41.18,27.66
2026-01-07 11:20,43.28,28.17
2026-01-07 11:30,46.37,28.98
2026-01-07 11:40,46.05,29.55
2026-01-07 11:50,42.72,29.70
2026-01-07 12:00,41.73,29.81
2026-01-07 12:10,43.31,29.94
2026-01-07 12:20,45.79,30.44
2026-01-07 12:30,44.22,30.49
2026-01-07 12:40,42.87,30.67
2026-01-07 12:50,44.82,30.80
2026-01-07 13:00,47.84,31.34
2026-01-07 13:10,47.59,31.74
2026-01-07 13:20,44.99,31.78
2026-01-07 13:30,44.66,31.80
2026-01-07 13:40,47.37,32.19
2026-01-07 13:50,48.89,32.49
2026-01-07 14:00,46.69,32.59
2026-01-07 14:10,44.72,32.58
2026-01-07 14:20,41.65,32.17
2026-01-07 14:30,40.23,31.80
2026-01-07 14:40,37.98,31.32
2026-01-07 14:50,35.35,30.62
2026-01-07 15:00,36.77,30.16
2026-01-07 15:10,40.32,30.16
2026-01-07 15:20,42.58,30.30
2026-01-07 15:30,41.50,30.41
2026-01-07 15:40,40.05,30.28
2026-01-07 15:50,41.63,30.41
2026-01-07 16:00,42.55,30.50
2026-01-07 16:10,41.71,30.47
2026-01-07 16:20,39.18,30.30
2026-01-07 16:30,38.38,29.98
2026-01-07 16:40,39.96,29.87
2026-01-07 16:50,34.54,29.29
2026-01-07 17:00,30.44,28.48
2026-01-07 17:10,27.31,27.48
2026-01-07 17:20,25.15,26.47
2026-01-07 17:30,23.35,25.44
2026-01-07 17:40,22.04,24.51
2026-01-07 17:50,21.05,23.67
2026-01-07 18:00,20.14,22.82
2026-01-07 18:10,19.68,22.07
2026-01-07 18:20,19.24,21.47
2026-01-07 18:30,18.77,20.79
2026-01-07 18:40,29.19,21.20
2026-01-07 18:50,43.33,22.83
2026-01-07 19:00,57.40,25.41
2026-01-07 19:10,62.38,28.05
2026-01-07 19:20,60.79,29.90
2026-01-07 19:30,52.82,30.78
2026-01-07 19:40,48.69,31.11
2026-01-07 19:50,45.28,30.95
2026-01-07 20:00,40.69,30.42
2026-01-07 20:10,37.20,29.70
2026-01-07 20:20,36.05,28.97
2026-01-07 20:30,30.48,27.84
2026-01-07 20:40,26.33,26.46
2026-01-07 20:50,23.24,25.06
2026-01-07 21:00,20.90,23.73
2026-01-07 21:10,19.04,22.38
2026-01-07 21:20,17.71,21.26
2026-01-07 21:30,16.61,20.03
2026-01-07 21:40,15.75,19.10
2026-01-07 21:50,15.04,18.16
2026-01-07 22:00,14.35,17.33
2026-01-07 22:10,14.03,16.59
2026-01-07 22:20,13.60,15.94
2026-01-07 22:30,13.15,15.26
2026-01-07 22:40,12.68,14.84
2026-01-07 22:50,12.59,14.34
2026-01-07 23:00,12.33,13.83
2026-01-07 23:10,11.98,13.40
2026-01-07 23:20,11.79,13.05
2026-01-07 23:30,11.63,12.68
2026-01-07 23:40,11.32,12.45
2026-01-07 23:50,11.07,12.08
2026-01-08 00:00,10.92,11.88
2026-01-08 00:10,10.63,11.62
2026-01-08 00:20,10.51,11.34
2026-01-08 00:30,10.32,11.06
2026-01-08 00:40,10.10,10.90
2026-01-08 00:50,9.93,10.65
2026-01-08 01:00,9.80,10.47
2026-01-08 01:10,9.73,10.23
2026-01-08 01:20,9.52,10.07
2026-01-08 01:30,9.36,9.90
2026-01-08 01:40,9.14,9.82
2026-01-08 01:50,9.02,9.59
2026-01-08 02:00,9.03,9.46
2026-01-08 02:10,9.00,9.34
2026-01-08 02:20,8.71,9.27
2026-01-08 02:30,8.71,9.23
2026-01-08 02:40,8.59,8.99
2026-01-08 02:50,8.59,8.87
2026-01-08 03:00,8.58,8.89
2026-01-08 03:10,8.48,8.81
2026-01-08 03:20,8.54,8.69
2026-01-08 03:30,8.39,8.60
2026-01-08 03:40,8.42,8.59
2026-01-08 03:50,8.45,8.59
2026-01-08 04:00,8.31,8.54
2026-01-08 04:10,8.43,8.49
2026-01-08 04:20,8.43,8.55
2026-01-08 04:30,8.45,8.49
2026-01-08 04:40,8.46,8.51
2026-01-08 04:50,8.49,8.54
2026-01-08 05:00,8.61,8.59
2026-01-08 05:10,8.60,8.58
2026-01-08 05:20,8.76,8.60
2026-01-08 05:30,8.81,8.68
2026-01-08 05:40,8.78,8.67
2026-01-08 05:50,8.98,8.76
2026-01-08 06:00,9.07,8.88
2026-01-08 06:10,9.12,8.91
2026-01-08 06:20,9.23,9.09
2026-01-08 06:30,14.95,9.73
2026-01-08 06:40,18.46,10.47
2026-01-08 06:50,23.75,11.65
2026-01-08 07:00,29.74,13.16
2026-01-08 07:10,31.86,14.58
2026-01-08 07:20,30.90,15.68
2026-01-08 07:30,31.58,16.73
2026-01-08 07:40,35.01,17.82
2026-01-08 07:50,28.86,18.24
2026-01-08 08:00,24.45,18.16
2026-01-08 08:10,21.00,17.72
2026-01-08 08:20,18.68,17.30
2026-01-08 08:30,16.80,16.71
2026-01-08 08:40,15.56,16.23
2026-01-08 08:50,14.68,15.72
2026-01-08 09:00,14.02,15.31
2026-01-08 09:10,13.64,14.80
2026-01-08 09:20,13.42,14.52
2026-01-08 09:30,13.23,14.27
2026-01-08 09:40,13.27,14.04
2026-01-08 09:50,13.25,14.00
2026-01-08 10:00,13.33,13.84
2026-01-08 10:10,13.40,13.81
2026-01-08 10:20,13.50,13.67
2026-01-08 10:30,13.63,13.74
2026-01-08 10:40,13.82,13.78
2026-01-08 10:50,22.36,14.58
2026-01-08 11:00,25.88,15.63
2026-01-08 11:10,27.58,16.57
2026-01-08 11:20,31.61,17.77
2026-01-08 11:30,36.38,19.18
2026-01-08 11:40,37.89,20.57
2026-01-08 11:50,36.50,21.50
2026-01-08 12:00,31.06,21.81
2026-01-08 12:10,27.04,21.69
2026-01-08 12:20,24.03,21.36
2026-01-08 12:30,21.96,20.90
2026-01-08 12:40,20.20,20.32
2026-01-08 12:50,19.06,19.82
2026-01-08 13:00,18.34,19.27
2026-01-08 13:10,17.71,18.88
2026-01-08 13:20,17.37,18.42
2026-01-08 13:30,16.97,18.15
2026-01-08 13:40,16.88,17.84
2026-01-08 13:50,16.64,17.51
2026-01-08 14:00,16.54,17.29
2026-01-08 14:10,18.18,17.29
2026-01-08 14:20,20.44,17.54
2026-01-08 14:30,22.92,17.88
2026-01-08 14:40,27.10,18.66
2026-01-08 14:50,28.05,19.22
2026-01-08 15:00,29.91,19.91
2026-01-08 15:10,33.67,20.85
2026-01-08 15:20,36.44,21.77
2026-01-08 15:30,31.17,22.21
2026-01-08 15:40,27.31,22.07
2026-01-08 15:50,24.26,21.67
2026-01-08 16:00,22.10,21.24
2026-01-08 16:10,20.41,20.61
2026-01-08 16:20,19.07,20.02
2026-01-08 16:30,18.21,19.41
2026-01-08 16:40,17.39,18.89
2026-01-08 16:50,16.92,18.36
2026-01-08 17:00,16.42,17.95
2026-01-08 17:10,15.98,17.45
2026-01-08 17:20,15.66,17.03
2026-01-08 17:30,15.42,16.61
2026-01-08 17:40,15.16,16.27
2026-01-08 17:50,17.70,16.25
2026-01-08 18:00,20.21,16.41
2026-01-08 18:10,23.86,16.88
2026-01-08 18:20,26.51,17.40
2026-01-08 18:30,26.35,17.94
2026-01-08 18:40,26.04,18.14
2026-01-08 18:50,27.39,18.54
2026-01-08 19:00,29.64,19.07
2026-01-08 19:10,29.97,19.39
2026-01-08 19:20,28.33,19.58
2026-01-08 19:30,27.72,19.69
2026-01-08 19:40,23.54,19.34
2026-01-08 19:50,20.55,18.75
2026-01-08 20:00,18.12,18.07
2026-01-08 20:10,16.35,17.21
2026-01-08 20:20,14.93,16.46
2026-01-08 20:30,20.21,16.27
2026-01-08 20:40,22.82,16.29
2026-01-08 20:50,22.77,16.37
2026-01-08 21:00,19.43,15.98
2026-01-08 21:10,16.77,15.43
2026-01-08 21:20,14.87,14.91
2026-01-08 21:30,13.37,14.21
2026-01-08 21:40,12.14,13.52
2026-01-08 21:50,11.11,12.90
2026-01-08 22:00,10.42,12.18
2026-01-08 22:10,9.88,11.66
2026-01-08 22:20,9.19,11.10
2026-01-08 22:30,8.90,10.52
2026-01-08 22:40,8.33,10.02
2026-01-08 22:50,8.03,9.62
2026-01-08 23:00,7.73,9.10
2026-01-08 23:10,7.47,8.73
2026-01-08 23:20,7.24,8.38
2026-01-08 23:30,6.87,8.13
2026-01-08 23:40,6.72,7.78
2026-01-08 23:50,6.44,7.39
2026-01-09 00:00,6.16,7.15
2026-01-09 00:10,5.91,6.92
2026-01-09 00:20,5.71,6.61
2026-01-09 00:30,5.49,6.31
2026-01-09 00:40,5.41,6.21
2026-01-09 00:50,5.00,5.94
2026-01-09 01:00,5.09,5.73
2026-01-09 01:10,4.90,5.57
2026-01-09 01:20,4.76,5.30
2026-01-09 01:30,4.60,5.17
2026-01-09 01:40,4.27,4.95
2026-01-09 01:50,4.14,4.79
2026-01-09 02:00,3.97,4.69
2026-01-09 02:10,4.02,4.55
2026-01-09 02:20,3.79,4.40
2026-01-09 02:30,3.93,4.31
2026-01-09 02:40,3.68,4.12
2026-01-09 02:50,3.60,4.03
2026-01-09 03:00,3.61,3.90
2026-01-09 03:10,3.38,3.83
2026-01-09 03:20,3.44,3.78
2026-01-09 03:30,3.45,3.63
2026-01-09 03:40,3.36,3.65
2026-01-09 03:50,3.27,3.54
2026-01-09 04:00,3.38,3.53
2026-01-09 04:10,3.32,3.39
2026-01-09 04:20,3.32,3.52
2026-01-09 04:30,3.24,3.44
2026-01-09 04:40,3.37,3.32
2026-01-09 04:50,3.29,3.39
2026-01-09 05:00,3.35,3.39
2026-01-09 05:10,3.46,3.38
2026-01-09 05:20,3.52,3.42
2026-01-09 05:30,3.51,3.50
2026-01-09 05:40,3.58,3.53
2026-01-09 05:50,3.68,3.60
2026-01-09 06:00,3.76,3.68
2026-01-09 06:10,3.78,3.73
2026-01-09 06:20,3.94,3.74
2026-01-09 06:30,4.21,3.83
2026-01-09 06:40,4.32,3.98
2026-01-09 06:50,4.42,4.01
2026-01-09 07:00,4.53,4.21
2026-01-09 07:10,4.57,4.26
2026-01-09 07:20,4.88,4.39
2026-01-09 07:30,4.89,4.52
2026-01-09 07:40,5.01,4.70
2026-01-09 07:50,5.13,4.78
2026-01-09 08:00,5.41,4.86
2026-01-09 08:10,5.54,5.12
2026-01-09 08:20,5.53,5.15
2026-01-09 08:30,5.82,5.27
2026-01-09 08:40,5.99,5.56
2026-01-09 08:50,6.01,5.64
2026-01-09 09:00,6.16,5.85
2026-01-09 09:10,6.42,5.97
2026-01-09 09:20,6.65,6.17
2026-01-09 09:30,6.79,6.31
2026-01-09 09:40,6.95,6.48
2026-01-09 09:50,7.08,6.65
2026-01-09 10:00,7.19,6.79
2026-01-09 10:10,7.63,6.98
2026-01-09 10:20,7.58,7.16
2026-01-09 10:30,7.78,7.35
2026-01-09 10:40,8.02,7.48
2026-01-09 10:50,8.09,7.60
2026-01-09 11:00,8.41,7.82
2026-01-09 11:10,8.40,7.88
2026-01-09 11:20,8.52,8.22
2026-01-09 11:30,8.68,8.27
2026-01-09 11:40,8.92,8.42
2026-01-09 11:50,9.02,8.52
2026-01-09 12:00,9.09,8.78
2026-01-09 12:10,9.24,8.88
2026-01-09 12:20,17.13,9.70
2026-01-09 12:30,20.30,10.65
2026-01-09 12:40,21.69,11.68
2026-01-09 12:50,24.90,12.70
2026-01-09 13:00,27.38,13.72
2026-01-09 13:10,28.03,14.77
2026-01-09 13:20,26.60,15.46
2026-01-09 13:30,26.07,15.86
2026-01-09 13:40,28.01,16.50
2026-01-09 13:50,29.44,17.06
2026-01-09 14:00,28.48,17.51
2026-01-09 14:10,26.89,17.70
2026-01-09 14:20,27.50,17.88
2026-01-09 14:30,23.06,17.65
2026-01-09 14:40,19.61,17.15
2026-01-09 14:50,17.21,16.52
2026-01-09 15:00,15.40,15.86
2026-01-09 15:10,14.02,15.16
2026-01-09 15:20,13.04,14.53
2026-01-09 15:30,12.27,13.94
2026-01-09 15:40,11.69,13.28
2026-01-09 15:50,11.17,12.82
2026-01-09 16:00,10.89,12.33
2026-01-09 16:10,10.49,11.97
2026-01-09 16:20,13.11,11.89
2026-01-09 16:30,15.64,11.98
2026-01-09 16:40,19.27,12.40
2026-01-09 16:50,22.25,13.05
2026-01-09 17:00,18.74,13.16
2026-01-09 17:10,16.12,13.08
2026-01-09 17:20,14.43,12.72
2026-01-09 17:30,12.70,12.39
2026-01-09 17:40,11.71,11.98
2026-01-09 17:50,10.74,11.52
2026-01-09 18:00,10.02,11.04
2026-01-09 18:10,9.42,10.58
2026-01-09 18:20,8.98,10.17
2026-01-09 18:30,8.56,9.75
2026-01-09 18:40,8.28,9.39
2026-01-09 18:50,7.85,9.09
2026-01-09 19:00,10.66,8.88
2026-01-09 19:10,12.15,9.01
2026-01-09 19:20,12.13,9.01
2026-01-09 19:30,12.28,9.11
2026-01-09 19:40,13.59,9.29
2026-01-09 19:50,14.50,9.33
2026-01-09 20:00,14.21,9.40
2026-01-09 20:10,13.29,9.33
2026-01-09 20:20,17.08,9.58
2026-01-09 20:30,21.72,10.26
2026-01-09 20:40,23.51,10.88
2026-01-09 20:50,18.50,10.92
2026-01-09 21:00,14.58,10.59
2026-01-09 21:10,11.67,10.10
2026-01-09 21:20,9.55,9.30
2026-01-09 21:30,7.81,8.61
2026-01-09 21:40,6.56,7.91
2026-01-09 21:50,5.43,7.15
2026-01-09 22:00,4.40,6.42
2026-01-09 22:10,3.90,5.78
2026-01-09 22:20,3.33,5.19
2026-01-09 22:30,2.75,4.60
2026-01-09 22:40,2.46,4.08
2026-01-09 22:50,1.98,3.64
2026-01-09 23:00,1.64,3.23
2026-01-09 23:10,1.22,2.73
2026-01-09 23:20,1.06,2.38
2026-01-09 23:30,0.83,1.98
2026-01-09 23:40,0.50,1.76
2026-01-09 23:50,0.31,1.31
2026-01-10 00:00,0.10,1.05
2026-01-10 00:10,-0.10,0.81
2026-01-10 00:20,-0.37,0.49
2026-01-10 00:30,-0.59,0.17
2026-01-10 00:40,-0.77,0.08
2026-01-10 00:50,-1.00,-0.24
2026-01-10 01:00,-1.13,-0.39
2026-01-10 01:10,-1.31,-0.70
2026-01-10 01:20,-1.43,-0.89
2026-01-10 01:30,-1.62,-0.96
2026-01-10 01:40,-1.66,-1.23
2026-01-10 01:50,-1.99,-1.36
2026-01-10 02:00,-2.02,-1.48
2026-01-10 02:10,-2.17,-1.69
2026-01-10 02:20,-2.32,-1.81
2026-01-10 02:30,-2.40,-1.92
2026-01-10 02:40,-2.22,-2.00
2026-01-10 02:50,-2.61,-2.20
2026-01-10 03:00,-2.55,-2.20
2026-01-10 03:10,-2.71,-2.30
2026-01-10 03:20,-2.70,-2.42
2026-01-10 03:30,-2.85,-2.49
2026-01-10 03:40,-2.80,-2.49
2026-01-10 03:50,-2.97,-2.57
2026-01-10 04:00,-2.81,-2.73
2026-01-10 04:10,-2.78,-2.69
2026-01-10 04:20,-2.78,-2.70
2026-01-10 04:30,-2.80,-2.71
2026-01-10 04:40,-2.71,-2.72
2026-01-10 04:50,-2.71,-2.76
2026-01-10 05:00,-2.57,-2.74
2026-01-10 05:10,-2.58,-2.67
2026-01-10 05:20,-2.56,-2.67
2026-01-10 05:30,-2.64,-2.65
2026-01-10 05:40,-2.37,-2.59
2026-01-10 05:50,-2.45,-2.49
2026-01-10 06:00,-2.20,-2.37
2026-01-10 06:10,-2.14,-2.38
2026-01-10 06:20,-2.18,-2.23
2026-01-10 06:30,-1.87,-2.26
2026-01-10 06:40,-1.74,-2.10
2026-01-10 06:50,-1.76,-2.07
2026-01-10 07:00,-1.53,-1.85
2026-01-10 07:10,-1.37,-1.81
2026-01-10 07:20,-1.35,-1.62
2026-01-10 07:30,-1.17,-1.56
2026-01-10 07:40,3.11,-1.03
2026-01-10 07:50,6.67,-0.25
2026-01-10 08:00,7.87,0.46
2026-01-10 08:10,5.98,0.92
2026-01-10 08:20,4.37,1.24
2026-01-10 08:30,3.39,1.20
2026-01-10 08:40,2.61,1.34
2026-01-10 08:50,2.20,1.37
2026-01-10 09:00,1.69,1.32
2026-01-10 09:10,1.60,1.27
2026-01-10 09:20,1.44,1.30
2026-01-10 09:30,1.45,1.35
2026-01-10 09:40,1.46,1.32
2026-01-10 09:50,1.63,1.48
2026-01-10 10:00,1.64,1.52
2026-01-10 10:10,1.79,1.59
2026-01-10 10:20,1.92,1.63
2026-01-10 10:30,5.62,2.07
2026-01-10 10:40,10.47,2.89
2026-01-10 10:50,14.57,3.89
2026-01-10 11:00,15.61,4.94
2026-01-10 11:10,14.43,5.70
2026-01-10 11:20,15.17,6.24
2026-01-10 11:30,16.62,6.94
2026-01-10 11:40,17.05,7.52
2026-01-10 11:50,13.57,7.72
2026-01-10 12:00,11.04,7.62
2026-01-10 12:10,9.16,7.45
2026-01-10 12:20,7.86,7.13
2026-01-10 12:30,6.88,6.90
2026-01-10 12:40,6.20,6.54
2026-01-10 12:50,5.72,6.33
2026-01-10 13:00,5.31,5.98
2026-01-10 13:10,5.12,5.79
2026-01-10 13:20,4.87,5.56
2026-01-10 13:30,4.82,5.45
2026-01-10 13:40,4.80,5.24
2026-01-10 13:50,4.74,5.19
2026-01-10 14:00,4.70,5.05
2026-01-10 14:10,4.70,5.00
2026-01-10 14:20,4.72,4.92
2026-01-10 14:30,4.77,4.84
2026-01-10 14:40,4.68,4.87
2026-01-10 14:50,4.75,4.81
2026-01-10 15:00,4.71,4.78
2026-01-10 15:10,4.70,4.84
2026-01-10 15:20,8.45,5.08
2026-01-10 15:30,9.97,5.47
2026-01-10 15:40,10.46,5.84
2026-01-10 15:50,11.75,6.17
2026-01-10 16:00,13.80,6.72
2026-01-10 16:10,11.28,6.91
2026-01-10 16:20,9.54,6.82
2026-01-10 16:30,7.92,6.73
2026-01-10 16:40,6.85,6.48
2026-01-10 16:50,6.29,6.22
2026-01-10 17:00,5.47,5.93
2026-01-10 17:10,4.98,5.61
2026-01-10 17:20,4.61,5.33
2026-01-10 17:30,4.17,5.00
2026-01-10 17:40,3.79,4.68
2026-01-10 17:50,3.48,4.43
2026-01-10 18:00,8.38,4.64
2026-01-10 18:10,14.69,5.35
2026-01-10 18:20,20.16,6.44
2026-01-10 18:30,21.38,7.39
2026-01-10 18:40,20.52,8.04
2026-01-10 18:50,22.20,8.82
2026-01-10 19:00,25.60,9.61
2026-01-10 19:10,19.23,9.77
2026-01-10 19:20,14.59,9.35
2026-01-10 19:30,10.84,8.81
2026-01-10 19:40,8.28,7.93
2026-01-10 19:50,6.21,7.15
2026-01-10 20:00,4.44,6.29
2026-01-10 20:10,3.43,5.32
2026-01-10 20:20,2.45,4.54
2026-01-10 20:30,1.69,3.88
2026-01-10 20:40,1.12,3.14
2026-01-10 20:50,0.42,2.57
2026-01-10 21:00,-0.09,1.91
2026-01-10 21:10,-0.53,1.42
2026-01-10 21:20,-0.78,0.91
2026-01-10 21:30,-1.03,0.43
2026-01-10 21:40,-1.37,0.00
2026-01-10 21:50,-1.73,-0.38
2026-01-10 22:00,-2.06,-0.77
2026-01-10 22:10,-2.31,-1.12
2026-01-10 22:20,-2.70,-1.45
2026-01-10 22:30,-2.83,-1.76
2026-01-10 22:40,-3.11,-2.04
2026-01-10 22:50,-3.22,-2.33
2026-01-10 23:00,-3.54,-2.54
2026-01-10 23:10,-3.66,-2.82
2026-01-10 23:20,-3.87,-3.12
2026-01-10 23:30,-4.17,-3.31
2026-01-10 23:40,-4.34,-3.58
2026-01-10 23:50,-4.59,-3.78
2026-01-11 00:00,-4.78,-4.02
2026-01-11 00:10,-4.88,-4.23
2026-01-11 00:20,-5.09,-4.51
2026-01-11 00:30,-5.29,-4.61
2026-01-11 00:40,-5.57,-4.85
2026-01-11 00:50,-5.71,-5.08
2026-01-11 01:00,-5.83,-5.20
2026-01-11 01:10,-5.94,-5.35
2026-01-11 01:20,-6.16,-5.52
2026-01-11 01:30,-6.16,-5.71
2026-01-11 01:40,-6.32,-5.88
2026-01-11 01:50,-6.54,-6.02
2026-01-11 02:00,-6.60,-6.06
2026-01-11 02:10,-6.65,-6.24
2026-01-11 02:20,-6.70,-6.40
2026-01-11 02:30,-6.77,-6.46
2026-01-11 02:40,-7.01,-6.54
2026-01-11 02:50,-6.92,-6.64
2026-01-11 03:00,-6.90,-6.75
2026-01-11 03:10,-7.02,-6.77
2026-01-11 03:20,-7.15,-6.81
2026-01-11 03:30,-7.21,-6.96
2026-01-11 03:40,-7.08,-7.00
2026-01-11 03:50,-7.13,-7.05
2026-01-11 04:00,-7.09,-7.07
2026-01-11 04:10,-7.07,-7.03
2026-01-11 04:20,-7.07,-7.02
2026-01-11 04:30,-7.03,-7.07
2026-01-11 04:40,-7.17,-7.00
2026-01-11 04:50,-7.00,-6.99
2026-01-11 05:00,-6.84,-7.02
2026-01-11 05:10,-6.86,-6.92
2026-01-11 05:20,-6.73,-6.88
2026-01-11 05:30,-6.70,-6.75
2026-01-11 05:40,-6.58,-6.69
2026-01-11 05:50,-6.40,-6.71
2026-01-11 06:00,-6.39,-6.55
2026-01-11 06:10,-6.17,-6.42
2026-01-11 06:20,-6.01,-6.31
2026-01-11 06:30,-5.96,-6.25
2026-01-11 06:40,-5.72,-6.18
2026-01-11 06:50,-5.60,-6.00
2026-01-11 07:00,-5.62,-5.82
2026-01-11 07:10,-5.30,-5.72
2026-01-11 07:20,-5.23,-5.60
2026-01-11 07:30,-4.88,-5.46
2026-01-11 07:40,3.69,-4.50
2026-01-11 07:50,11.29,-3.00
2026-01-11 08:00,14.04,-1.57
2026-01-11 08:10,14.29,-0.34
2026-01-11 08:20,16.47,0.91
2026-01-11 08:30,20.98,2.38
2026-01-11 08:40,14.91,2.92
2026-01-11 08:50,10.12,3.11
2026-01-11 09:00,6.69,2.83
2026-01-11 09:10,4.39,2.61
2026-01-11 09:20,2.71,2.12
2026-01-11 09:30,1.38,1.80
2026-01-11 09:40,0.63,1.23
2026-01-11 09:50,0.12,0.95
2026-01-11 10:00,-0.42,0.50
2026-01-11 10:10,-0.64,0.30
2026-01-11 10:20,-0.74,0.12
2026-01-11 10:30,-0.81,-0.09
2026-01-11 10:40,-0.70,-0.15
2026-01-11 10:50,-0.73,-0.29
2026-01-11 11:00,-0.48,-0.30
2026-01-11 11:10,-0.40,-0.29
2026-01-11 11:20,-0.32,-0.31
2026-01-11 11:30,-0.20,-0.23
2026-01-11 11:40,-0.10,-0.08
2026-01-11 11:50,0.01,-0.10
2026-01-11 12:00,3.66,0.39
2026-01-11 12:10,8.19,1.09
2026-01-11 12:20,12.60,2.13
2026-01-11 12:30,14.04,3.14
2026-01-11 12:40,13.72,3.89
2026-01-11 12:50,14.93,4.68
2026-01-11 13:00,19.85,5.74
2026-01-11 13:10,22.64,6.89
2026-01-11 13:20,21.68,7.81
2026-01-11 13:30,21.16,8.44
2026-01-11 13:40,23.62,9.22
2026-01-11 13:50,26.47,10.06
2026-01-11 14:00,25.94,10.82
2026-01-11 14:10,21.13,10.89
2026-01-11 14:20,18.41,10.83
2026-01-11 14:30,17.36,10.62
2026-01-11 14:40,16.27,10.30
2026-01-11 14:50,14.16,10.01
2026-01-11 15:00,12.81,9.44
2026-01-11 15:10,12.62,9.04
2026-01-11 15:20,12.94,8.82
2026-01-11 15:30,12.44,8.57
2026-01-11 15:40,9.67,8.11
2026-01-11 15:50,7.57,7.46
2026-01-11 16:00,6.18,6.85
2026-01-11 16:10,5.01,6.23
2026-01-11 16:20,4.23,5.61
2026-01-11 16:30,3.45,5.06
2026-01-11 16:40,2.98,4.57
2026-01-11 16:50,2.69,4.15
2026-01-11 17:00,2.24,3.71
2026-01-11 17:10,2.02,3.34
2026-01-11 17:20,3.85,3.18
2026-01-11 17:30,6.10,3.21
2026-01-11 17:40,7.39,3.46
2026-01-11 17:50,7.37,3.53
2026-01-11 18:00,7.27,3.50
2026-01-11 18:10,8.11,3.72
2026-01-11 18:20,9.02,3.82
2026-01-11 18:30,6.78,3.75
2026-01-11 18:40,4.94,3.56
2026-01-11 18:50,3.65,3.22
2026-01-11 19:00,2.51,2.87
2026-01-11 19:10,1.63,2.35
2026-01-11 19:20,4.90,2.29
2026-01-11 19:30,7.04,2.43
2026-01-11 19:40,11.03,2.95
2026-01-11 19:50,14.69,3.60
2026-01-11 20:00,10.48,3.72
2026-01-11 20:10,7.35,3.60
2026-01-11 20:20,4.80,3.19
2026-01-11 20:30,3.06,2.66
2026-01-11 20:40,1.50,2.10
2026-01-11 20:50,0.43,1.49
2026-01-11 21:00,-0.36,0.95
2026-01-11 21:10,-1.17,0.39
2026-01-11 21:20,-1.63,-0.22
2026-01-11 21:30,-2.12,-0.73
2026-01-11 21:40,-2.59,-1.11
2026-01-11 21:50,-2.89,-1.56
2026-01-11 22:00,-3.40,-1.94
2026-01-11 22:10,-3.62,-2.37
2026-01-11 22:20,-3.84,-2.72
2026-01-11 22:30,-4.15,-3.03
2026-01-11 22:40,-4.24,-3.26
2026-01-11 22:50,-4.59,-3.67
2026-01-11 23:00,-4.78,-3.87
2026-01-11 23:10,-5.02,-4.10
2026-01-11 23:20,-5.14,-4.37
2026-01-11 23:30,-5.41,-4.63
2026-01-11 23:40,-5.52,-4.87
2026-01-11 23:50,-5.76,-5.07
2026-01-12 00:00,-5.92,-5.24
2026-01-12 00:10,-6.02,-5.50
2026-01-12 00:20,-6.24,-5.61
2026-01-12 00:30,-6.32,-5.84
2026-01-12 00:40,-6.47,-5.96
2026-01-12 00:50,-6.56,-6.08
2026-01-12 01:00,-6.74,-6.19
2026-01-12 01:10,-6.90,-6.44
2026-01-12 01:20,-7.04,-6.59
2026-01-12 01:30,-7.12,-6.76
2026-01-12 01:40,-7.14,-6.82
2026-01-12 01:50,-7.20,-6.94
2026-01-12 02:00,-7.38,-7.09
2026-01-12 02:10,-7.49,-7.14
2026-01-12 02:20,-7.57,-7.17
2026-01-12 02:30,-7.51,-7.28
2026-01-12 02:40,-7.58,-7.35
2026-01-12 02:50,-7.65,-7.46
2026-01-12 03:00,-7.64,-7.39
2026-01-12 03:10,-7.55,-7.49
2026-01-12 03:20,-7.70,-7.52
2026-01-12 03:30,-7.58,-7.52
2026-01-12 03:40,-7.66,-7.53
2026-01-12 03:50,-7.61,-7.53
2026-01-12 04:00,-7.55,-7.51
2026-01-12 04:10,-7.59,-7.53
2026-01-12 04:20,-7.39,-7.51
2026-01-12 04:30,-7.43,-7.38
2026-01-12 04:40,-7.26,-7.37
2026-01-12 04:50,-7.30,-7.30
2026-01-12 05:00,-7.25,-7.32
2026-01-12 05:10,-6.99,-7.17
2026-01-12 05:20,-6.99,-7.17
2026-01-12 05:30,-6.79,-7.12
2026-01-12 05:40,-6.71,-6.93
2026-01-12 05:50,-6.49,-6.83
2026-01-12 06:00,-6.37,-6.67
2026-01-12 06:10,-6.28,-6.59
2026-01-12 06:20,-6.13,-6.43
2026-01-12 06:30,-5.96,-6.31
2026-01-12 06:40,0.20,-5.65
2026-01-12 06:50,7.12,-4.54
2026-01-12 07:00,16.06,-2.61
2026-01-12 07:10,21.62,-0.59
2026-01-12 07:20,21.84,1.14
2026-01-12 07:30,21.74,2.47
2026-01-12 07:40,15.04,2.99
2026-01-12 07:50,10.09,3.07
2026-01-12 08:00,6.57,2.77
2026-01-12 08:10,4.01,2.24
2026-01-12 08:20,2.14,1.84
2026-01-12 08:30,0.77,1.24
2026-01-12 08:40,-0.01,0.81
2026-01-12 08:50,-0.63,0.32
2026-01-12 09:00,-1.05,-0.00
2026-01-12 09:10,5.93,0.44
2026-01-12 09:20,12.42,1.36
2026-01-12 09:30,15.08,2.32
2026-01-12 09:40,14.91,3.11
2026-01-12 09:50,11.00,3.41
2026-01-12 10:00,7.77,3.48
2026-01-12 10:10,5.71,3.34
2026-01-12 10:20,4.11,3.06
2026-01-12 10:30,3.03,2.76
2026-01-12 10:40,2.12,2.53
2026-01-12 10:50,1.81,2.25
2026-01-12 11:00,1.44,2.03
2026-01-12 11:10,1.30,1.84
2026-01-12 11:20,1.29,1.64
2026-01-12 11:30,1.19,1.67
2026-01-12 11:40,1.18,1.56
2026-01-12 11:50,1.29,1.58
2026-01-12 12:00,1.37,1.48
2026-01-12 12:10,1.60,1.57
2026-01-12 12:20,1.67,1.68
2026-01-12 12:30,1.78,1.70
2026-01-12 12:40,3.44,1.97
2026-01-12 12:50,5.72,2.29
2026-01-12 13:00,8.31,2.87
2026-01-12 13:10,9.70,3.46
2026-01-12 13:20,18.50,4.86
2026-01-12 13:30,24.34,6.40
2026-01-12 13:40,34.43,8.63
2026-01-12 13:50,44.81,11.52
2026-01-12 14:00,47.73,14.00
2026-01-12 14:10,36.29,15.08
2026-01-12 14:20,27.65,15.18
2026-01-12 14:30,21.37,14.69
2026-01-12 14:40,16.74,13.83
2026-01-12 14:50,13.42,12.89
2026-01-12 15:00,10.92,11.82
2026-01-12 15:10,9.09,10.90
2026-01-12 15:20,7.60,9.92
2026-01-12 15:30,9.87,9.33
2026-01-12 15:40,10.47,8.92
2026-01-12 15:50,11.64,8.70
2026-01-12 16:00,14.11,8.75
2026-01-12 16:10,15.51,8.89
2026-01-12 16:20,15.00,8.90
2026-01-12 16:30,12.13,8.80
2026-01-12 16:40,9.75,8.31
2026-01-12 16:50,8.13,7.82
2026-01-12 17:00,6.93,7.44
2026-01-12 17:10,5.78,6.81
2026-01-12 17:20,5.25,6.40
2026-01-12 17:30,4.65,5.90
2026-01-12 17:40,4.15,5.46
2026-01-12 17:50,3.76,5.05
2026-01-12 18:00,3.46,4.76
2026-01-12 18:10,10.84,5.02
2026-01-12 18:20,17.69,5.90
2026-01-12 18:30,20.28,6.96
2026-01-12 18:40,19.82,7.70
2026-01-12 18:50,21.11,8.28
2026-01-12 19:00,24.92,9.28
2026-01-12 19:10,26.97,10.07
2026-01-12 19:20,20.34,10.29
2026-01-12 19:30,15.30,9.93
2026-01-12 19:40,11.83,9.37
2026-01-12 19:50,8.89,8.48
2026-01-12 20:00,11.13,8.04
2026-01-12 20:10,11.32,7.67
2026-01-12 20:20,12.36,7.40
2026-01-12 20:30,14.87,7.44
2026-01-12 20:40,16.40,7.55
2026-01-12 20:50,15.60,7.67
2026-01-12 21:00,14.36,7.49
2026-01-12 21:10,15.56,7.41
2026-01-12 21:20,11.34,7.13
2026-01-12 21:30,8.21,6.41
2026-01-12 21:40,5.78,5.72
2026-01-12 21:50,3.96,4.86
2026-01-12 22:00,2.46,4.15
2026-01-12 22:10,1.51,3.42
2026-01-12 22:20,0.48,2.68
2026-01-12 22:30,-0.10,1.99
2026-01-12 22:40,-0.54,1.33
2026-01-12 22:50,-1.02,0.81
2026-01-12 23:00,-1.48,0.34
2026-01-12 23:10,-1.75,-0.14
2026-01-12 23:20,-2.07,-0.57
2026-01-12 23:30,-2.17,-0.92
2026-01-12 23:40,-2.44,-1.26
2026-01-12 23:50,-2.59,-1.51
2026-01-13 00:00,-2.83,-1.80
2026-01-13 00:10,-3.04,-2.08
2026-01-13 00:20,-2.92,-2.34
2026-01-13 00:30,-3.18,-2.51
2026-01-13 00:40,-3.37,-2.79
2026-01-13 00:50,-3.49,-2.94
2026-01-13 01:00,-3.65,-3.07
2026-01-13 01:10,-3.73,-3.12
2026-01-13 01:20,-3.68,-3.39
2026-01-13 01:30,-3.90,-3.47
2026-01-13 01:40,-4.04,-3.55
2026-01-13 01:50,-4.06,-3.61
2026-01-13 02:00,-4.08,-3.73
2026-01-13 02:10,-4.13,-3.78
2026-01-13 02:20,-4.05,-3.88
2026-01-13 02:30,-4.19,-3.91
2026-01-13 02:40,-4.17,-3.95
2026-01-13 02:50,-4.17,-4.02
2026-01-13 03:00,-4.12,-4.08
2026-01-13 03:10,-4.25,-4.05
2026-01-13 03:20,-4.08,-4.06
2026-01-13 03:30,-4.14,-4.01
2026-01-13 03:40,-4.22,-4.09
2026-01-13 03:50,-4.10,-3.96
2026-01-13 04:00,-3.97,-4.01
2026-01-13 04:10,-3.81,-3.97
2026-01-13 04:20,-3.79,-3.95
2026-01-13 04:30,-3.69,-3.86
2026-01-13 04:40,-3.76,-3.78
2026-01-13 04:50,-3.51,-3.67
2026-01-13 05:00,-3.35,-3.61
2026-01-13 05:10,-3.27,-3.46
2026-01-13 05:20,-3.11,-3.38
2026-01-13 05:30,-2.96,-3.25
2026-01-13 05:40,-2.80,-3.12
2026-01-13 05:50,-2.58,-3.06
2026-01-13 06:00,-2.40,-2.87
2026-01-13 06:10,-2.29,-2.78
2026-01-13 06:20,-2.13,-2.58
2026-01-13 06:30,-2.11,-2.46
2026-01-13 06:40,-1.87,-2.34
2026-01-13 06:50,-1.56,-2.05
2026-01-13 07:00,-1.36,-1.96
2026-01-13 07:10,5.84,-1.07
2026-01-13 07:20,8.69,-0.12
2026-01-13 07:30,10.16,0.85
2026-01-13 07:40,13.73,1.91
2026-01-13 07:50,17.84,3.23
2026-01-13 08:00,13.42,3.92
2026-01-13 08:10,10.08,4.17
2026-01-13 08:20,7.82,4.28
2026-01-13 08:30,6.19,4.20
2026-01-13 08:40,5.01,4.01
2026-01-13 08:50,4.24,3.82
2026-01-13 09:00,3.60,3.68
2026-01-13 09:10,3.27,3.53
2026-01-13 09:20,3.15,3.42
2026-01-13 09:30,3.11,3.31
2026-01-13 09:40,3.17,3.31
2026-01-13 09:50,3.27,3.23
2026-01-13 10:00,3.32,3.39
2026-01-13 10:10,3.36,3.43
2026-01-13 10:20,3.71,3.55
2026-01-13 10:30,7.52,4.09
2026-01-13 10:40,12.92,4.94
2026-01-13 10:50,18.23,6.09
2026-01-13 11:00,20.45,7.32
2026-01-13 11:10,20.06,8.30
2026-01-13 11:20,21.15,9.30
2026-01-13 11:30,24.16,10.28
2026-01-13 11:40,26.34,11.39
2026-01-13 11:50,21.22,11.77
2026-01-13 12:00,17.31,11.90
2026-01-13 12:10,14.44,11.57
2026-01-13 12:20,12.47,11.29
2026-01-13 12:30,11.05,10.84
2026-01-13 12:40,10.09,10.42
2026-01-13 12:50,9.34,10.03
2026-01-13 13:00,8.91,9.71
2026-01-13 13:10,8.50,9.41
2026-01-13 13:20,8.33,9.16
2026-01-13 13:30,8.25,9.02
2026-01-13 13:40,8.15,8.84
2026-01-13 13:50,8.21,8.77
2026-01-13 14:00,8.16,8.59
2026-01-13 14:10,8.28,8.56
2026-01-13 14:20,8.25,8.51
2026-01-13 14:30,8.43,8.44
2026-01-13 14:40,8.39,8.57
2026-01-13 14:50,8.48,8.48
2026-01-13 15:00,8.47,8.56
2026-01-13 15:10,8.60,8.53
2026-01-13 15:20,8.52,8.58
2026-01-13 15:30,8.68,8.57
2026-01-13 15:40,8.73,8.59
2026-01-13 15:50,8.73,8.56
2026-01-13 16:00,8.77,8.73
2026-01-13 16:10,8.78,8.67
2026-01-13 16:20,8.75,8.68
2026-01-13 16:30,8.71,8.68
2026-01-13 16:40,8.72,8.66
2026-01-13 16:50,8.71,8.72
2026-01-13 17:00,8.67,8.66
2026-01-13 17:10,8.67,8.59
2026-01-13 17:20,8.66,8.51
2026-01-13 17:30,22.20,9.78
2026-01-13 17:40,31.93,11.66
2026-01-13 17:50,34.37,13.40
2026-01-13 18:00,35.05,14.86
2026-01-13 18:10,39.40,16.52
2026-01-13 18:20,45.75,18.34
2026-01-13 18:30,40.26,19.31
2026-01-13 18:40,34.62,19.59
2026-01-13 18:50,31.23,19.60
2026-01-13 19:00,33.77,19.84
2026-01-13 19:10,35.47,19.96
2026-01-13 19:20,33.51,20.06
2026-01-13 19:30,31.21,19.86
2026-01-13 19:40,32.30,19.78
2026-01-13 19:50,32.33,19.69
2026-01-13 20:00,30.60,19.42
2026-01-13 20:10,27.48,18.97
2026-01-13 20:20,26.28,18.44
2026-01-13 20:30,27.19,18.05
2026-01-13 20:40,26.87,17.78
2026-01-13 20:50,24.74,17.28
2026-01-13 21:00,22.59,16.66
2026-01-13 21:10,22.49,16.09
2026-01-13 21:20,23.75,15.87
2026-01-13 21:30,23.20,15.50
2026-01-13 21:40,21.23,15.02
2026-01-13 21:50,20.48,14.47
2026-01-13 22:00,21.65,14.23
2026-01-13 22:10,17.01,13.53
2026-01-13 22:20,13.57,12.79
2026-01-13 22:30,11.18,11.73
2026-01-13 22:40,9.16,10.71
2026-01-13 22:50,7.44,9.73
2026-01-13 23:00,6.50,8.96
2026-01-13 23:10,5.59,8.04
2026-01-13 23:20,4.83,7.32
2026-01-13 23:30,4.35,6.62
2026-01-13 23:40,3.88,6.01
2026-01-13 23:50,3.61,5.57
2026-01-14 00:00,3.28,5.12
2026-01-14 00:10,2.94,4.62
2026-01-14 00:20,2.85,4.26
2026-01-14 00:30,2.75,3.89
2026-01-14 00:40,2.43,3.61
2026-01-14 00:50,2.40,3.33
2026-01-14 01:00,2.33,3.20
2026-01-14 01:10,2.07,2.94
2026-01-14 01:20,2.14,2.68
2026-01-14 01:30,2.01,2.58
2026-01-14 01:40,1.94,2.44
2026-01-14 01:50,1.90,2.36
2026-01-14 02:00,1.88,2.25
2026-01-14 02:10,1.82,2.10
2026-01-14 02:20,1.73,2.07
2026-01-14 02:30,1.56,2.09
2026-01-14 02:40,1.71,1.91
2026-01-14 02:50,1.62,1.93
2026-01-14 03:00,1.75,1.87
2026-01-14 03:10,1.74,1.84
2026-01-14 03:20,1.75,1.86
2026-01-14 03:30,1.83,1.88
2026-01-14 03:40,1.92,1.94
2026-01-14 03:50,1.99,1.93
2026-01-14 04:00,2.01,1.92
2026-01-14 04:10,2.07,2.03
2026-01-14 04:20,2.20,2.04
2026-01-14 04:30,2.19,2.06
2026-01-14 04:40,2.41,2.14
2026-01-14 04:50,2.49,2.29
2026-01-14 05:00,2.56,2.39
2026-01-14 05:10,2.74,2.45
2026-01-14 05:20,2.81,2.62
2026-01-14 05:30,3.07,2.68
2026-01-14 05:40,3.13,2.87
2026-01-14 05:50,3.47,2.97
2026-01-14 06:00,3.46,3.17
2026-01-14 06:10,3.70,3.29
2026-01-14 06:20,3.90,3.40
2026-01-14 06:30,4.01,3.60
2026-01-14 06:40,4.39,3.79
2026-01-14 06:50,4.43,3.98
2026-01-14 07:00,4.75,4.12
2026-01-14 07:10,4.79,4.37
2026-01-14 07:20,5.08,4.57
2026-01-14 07:30,5.25,4.76
2026-01-14 07:40,5.56,4.92
2026-01-14 07:50,5.84,5.21
2026-01-14 08:00,6.06,5.38
2026-01-14 08:10,6.35,5.58
2026-01-14 08:20,9.24,6.11
2026-01-14 08:30,12.97,6.90
2026-01-14 08:40,15.62,7.74
2026-01-14 08:50,13.66,8.32
2026-01-14 09:00,12.27,8.64
2026-01-14 09:10,11.12,8.84
2026-01-14 09:20,10.75,8.99
2026-01-14 09:30,10.32,9.21
2026-01-14 09:40,10.04,9.27
2026-01-14 09:50,9.99,9.36
2026-01-14 10:00,9.91,9.50
2026-01-14 10:10,9.97,9.65
2026-01-14 10:20,10.00,9.67
2026-01-14 10:30,11.87,9.91
2026-01-14 10:40,14.04,10.39
2026-01-14 10:50,16.42,11.03
2026-01-14 11:00,17.53,11.63
2026-01-14 11:10,19.05,12.37
2026-01-14 11:20,21.04,13.14
2026-01-14 11:30,24.46,13.99
2026-01-14 11:40,27.14,15.07
2026-01-14 11:50,27.11,15.92
2026-01-14 12:00,26.46,16.58
2026-01-14 12:10,22.91,16.72
2026-01-14 12:20,20.30,16.75
2026-01-14 12:30,18.57,16.58
2026-01-14 12:40,17.18,16.35
2026-01-14 12:50,16.12,16.11
2026-01-14 13:00,15.68,15.84
2026-01-14 13:10,32.07,17.07
2026-01-14 13:20,38.41,18.70
2026-01-14 13:30,40.87,20.27
2026-01-14 13:40,47.85,22.29
2026-01-14 13:50,39.20,23.06
2026-01-14 14:00,32.77,23.17
2026-01-14 14:10,28.05,22.72
2026-01-14 14:20,24.44,22.25
2026-01-14 14:30,21.96,21.60
2026-01-14 14:40,20.18,20.79
2026-01-14 14:50,18.83,20.05
2026-01-14 15:00,17.68,19.38
2026-01-14 15:10,16.90,18.71
2026-01-14 15:20,16.37,18.15
2026-01-14 15:30,16.04,17.65
2026-01-14 15:40,15.78,17.14
2026-01-14 15:50,15.49,16.88
2026-01-14 16:00,15.27,16.59
2026-01-14 16:10,15.23,16.32
2026-01-14 16:20,15.17,16.06
2026-01-14 16:30,15.01,15.81
2026-01-14 16:40,14.96,15.63
2026-01-14 16:50,15.08,15.43
2026-01-14 17:00,14.88,15.33
2026-01-14 17:10,14.72,15.25
2026-01-14 17:20,14.66,15.05
2026-01-14 17:30,14.61,14.97
2026-01-14 17:40,22.86,15.63
2026-01-14 17:50,26.19,16.48
2026-01-14 18:00,27.47,17.17
2026-01-14 18:10,30.71,18.23
2026-01-14 18:20,35.24,19.30
2026-01-14 18:30,36.74,20.35
2026-01-14 18:40,30.73,20.68
2026-01-14 18:50,26.14,20.52
2026-01-14 19:00,22.83,20.03
2026-01-14 19:10,20.31,19.41
2026-01-14 19:20,18.47,18.78
2026-01-14 19:30,17.00,18.08
2026-01-14 19:40,15.82,17.30
2026-01-14 19:50,14.90,16.68
2026-01-14 20:00,14.19,16.05
2026-01-14 20:10,13.61,15.46
2026-01-14 20:20,13.13,14.99
2026-01-14 20:30,12.84,14.48
2026-01-14 20:40,12.54,14.00
2026-01-14 20:50,12.27,13.54
2026-01-14 21:00,12.04,13.28
2026-01-14 21:10,11.74,12.92
2026-01-14 21:20,11.42,12.56
2026-01-14 21:30,11.19,12.27
2026-01-14 21:40,10.95,11.98
2026-01-14 21:50,10.79,11.74
2026-01-14 22:00,10.67,11.50
2026-01-14 22:10,10.50,11.21
2026-01-14 22:20,10.27,11.01
2026-01-14 22:30,10.16,10.78
2026-01-14 22:40,9.89,10.57
2026-01-14 22:50,9.73,10.37
2026-01-14 23:00,9.56,10.21
2026-01-14 23:10,9.33,10.04
2026-01-14 23:20,9.20,9.91
2026-01-14 23:30,9.16,9.68
2026-01-14 23:40,8.94,9.54
2026-01-14 23:50,8.81,9.26
2026-01-15 00:00,8.70,9.17
2026-01-15 00:10,8.61,9.02
2026-01-15 00:20,8.34,8.80
2026-01-15 00:30,8.20,8.79
2026-01-15 00:40,8.00,8.61
2026-01-15 00:50,8.21,8.47
2026-01-15 01:00,7.88,8.36
2026-01-15 01:10,7.89,8.24
2026-01-15 01:20,7.75,8.06
2026-01-15 01:30,7.72,8.05
2026-01-15 01:40,7.64,7.95
2026-01-15 01:50,7.56,7.88
2026-01-15 02:00,7.74,7.75
2026-01-15 02:10,7.33,7.70
2026-01-15 02:20,7.52,7.60
2026-01-15 02:30,7.36,7.57
2026-01-15 02:40,7.28,7.49
2026-01-15 02:50,7.37,7.49
2026-01-15 03:00,7.35,7.45
2026-01-15 03:10,7.47,7.55
2026-01-15 03:20,7.34,7.40
2026-01-15 03:30,7.56,7.42
2026-01-15 03:40,7.45,7.39
2026-01-15 03:50,7.53,7.43
2026-01-15 04:00,7.44,7.54
2026-01-15 04:10,7.65,7.47
2026-01-15 04:20,7.64,7.69
2026-01-15 04:30,7.61,7.63
2026-01-15 04:40,8.01,7.78
2026-01-15 04:50,7.98,7.76
2026-01-15 05:00,8.11,7.84
2026-01-15 05:10,8.22,8.00
2026-01-15 05:20,8.41,8.02
2026-01-15 05:30,8.44,8.13
2026-01-15 05:40,8.63,8.21
2026-01-15 05:50,8.68,8.32
2026-01-15 06:00,8.94,8.50
2026-01-15 06:10,9.16,8.71
2026-01-15 06:20,9.28,8.79
2026-01-15 06:30,9.31,8.94
2026-01-15 06:40,9.60,9.14
2026-01-15 06:50,9.90,9.36
2026-01-15 07:00,9.91,9.51
2026-01-15 07:10,10.14,9.68
2026-01-15 07:20,13.75,10.14
2026-01-15 07:30,15.75,10.78
2026-01-15 07:40,18.54,11.49
2026-01-15 07:50,21.97,12.44
2026-01-15 08:00,23.82,13.51
2026-01-15 08:10,23.57,14.27
2026-01-15 08:20,23.67,14.96
2026-01-15 08:30,25.68,15.69
2026-01-15 08:40,31.05,16.80
2026-01-15 08:50,32.00,17.88
2026-01-15 09:00,31.49,18.72
2026-01-15 09:10,33.82,19.70
2026-01-15 09:20,37.65,20.78
2026-01-15 09:30,38.98,21.78
2026-01-15 09:40,37.27,22.49
2026-01-15 09:50,31.31,22.60
2026-01-15 10:00,26.92,22.26
2026-01-15 10:10,23.87,21.78
2026-01-15 10:20,21.83,21.15
2026-01-15 10:30,20.08,20.56
2026-01-15 10:40,18.91,19.95
2026-01-15 10:50,18.13,19.41
2026-01-15 11:00,17.59,19.03
2026-01-15 11:10,17.25,18.53
2026-01-15 11:20,17.06,18.29
2026-01-15 11:30,17.06,18.03
2026-01-15 11:40,17.07,17.79
2026-01-15 11:50,16.98,17.70
2026-01-15 12:00,17.11,17.56
2026-01-15 12:10,17.28,17.58
2026-01-15 12:20,17.45,17.64
2026-01-15 12:30,17.49,17.56
2026-01-15 12:40,17.52,17.59
2026-01-15 12:50,17.80,17.68
2026-01-15 13:00,17.86,17.68
2026-01-15 13:10,17.98,17.89
2026-01-15 13:20,18.10,17.96
2026-01-15 13:30,18.08,18.06
2026-01-15 13:40,18.29,18.04
2026-01-15 13:50,18.45,18.16
2026-01-15 14:00,18.56,18.26
2026-01-15 14:10,18.72,18.43
2026-01-15 14:20,18.82,18.41
2026-01-15 14:30,18.82,18.58
2026-01-15 14:40,18.76,18.63
2026-01-15 14:50,19.02,18.77
2026-01-15 15:00,19.04,18.81
2026-01-15 15:10,19.11,18.85
2026-01-15 15:20,18.95,18.96
2026-01-15 15:30,19.15,18.93
2026-01-15 15:40,23.95,19.45
2026-01-15 15:50,28.15,20.20
2026-01-15 16:00,34.23,21.38
2026-01-15 16:10,30.38,22.05
2026-01-15 16:20,27.27,22.21
2026-01-15 16:30,25.13,22.11
2026-01-15 16:40,23.55,22.01
2026-01-15 16:50,22.33,21.69
2026-01-15 17:00,21.29,21.40
2026-01-15 17:10,20.56,21.17
2026-01-15 17:20,20.04,20.77
2026-01-15 17:30,19.62,20.43
2026-01-15 17:40,19.29,20.14
2026-01-15 17:50,19.03,19.82
2026-01-15 18:00,18.63,19.66
2026-01-15 18:10,21.70,19.61
2026-01-15 18:20,25.20,19.93
2026-01-15 18:30,27.01,20.36
2026-01-15 18:40,28.23,20.78
2026-01-15 18:50,29.60,21.26
2026-01-15 19:00,33.04,21.94
2026-01-15 19:10,35.81,22.79
2026-01-15 19:20,35.72,23.35
2026-01-15 19:30,34.32,23.82
2026-01-15 19:40,34.89,24.08
2026-01-15 19:50,37.28,24.49
2026-01-15 20:00,37.96,25.02
2026-01-15 20:10,40.63,25.52
2026-01-15 20:20,43.18,26.24
2026-01-15 20:30,50.50,27.45
2026-01-15 20:40,57.09,28.97
2026-01-15 20:50,56.80,30.24
2026-01-15 21:00,45.72,30.26
2026-01-15 21:10,37.83,29.47
2026-01-15 21:20,31.70,28.27
2026-01-15 21:30,27.13,26.91
2026-01-15 21:40,23.64,25.38
2026-01-15 21:50,21.03,23.96
2026-01-15 22:00,19.19,22.61
2026-01-15 22:10,17.61,21.26
2026-01-15 22:20,16.43,20.13
2026-01-15 22:30,15.59,19.06
2026-01-15 22:40,14.70,18.12
2026-01-15 22:50,14.30,17.24
2026-01-15 23:00,13.69,16.45
2026-01-15 23:10,13.27,15.76
2026-01-15 23:20,12.94,15.18
2026-01-15 23:30,12.57,14.65
2026-01-15 23:40,12.39,14.15
2026-01-15 23:50,12.17,13.72
2026-01-16 00:00,11.95,13.41
2026-01-16 00:10,11.71,13.04
2026-01-16 00:20,11.52,12.69
2026-01-16 00:30,11.46,12.36
2026-01-16 00:40,11.22,12.16
2026-01-16 00:50,11.10,11.93
2026-01-16 01:00,10.89,11.72
2026-01-16 01:10,10.93,11.55
2026-01-16 01:20,10.65,11.38
2026-01-16 01:30,10.57,11.18
2026-01-16 01:40,10.67,10.94
2026-01-16 01:50,10.48,10.81
2026-01-16 02:00,10.24,10.89
2026-01-16 02:10,10.34,10.69
2026-01-16 02:20,10.26,10.60
2026-01-16 02:30,10.11,10.42
2026-01-16 02:40,10.04,10.41
2026-01-16 02:50,10.06,10.36
2026-01-16 03:00,10.04,10.22
2026-01-16 03:10,9.98,10.23
2026-01-16 03:20,10.00,10.16
2026-01-16 03:30,10.01,10.20
2026-01-16 03:40,9.97,10.03
2026-01-16 03:50,10.04,10.02
2026-01-16 04:00,10.07,10.11
2026-01-16 04:10,10.11,10.14
2026-01-16 04:20,10.23,10.10
2026-01-16 04:30,10.18,10.15
2026-01-16 04:40,10.25,10.23
2026-01-16 04:50,10.21,10.16
2026-01-16 05:00,10.43,10.32
2026-01-16 05:10,10.55,10.40
2026-01-16 05:20,10.72,10.40
2026-01-16 05:30,10.70,10.53
2026-01-16 05:40,10.86,10.56
2026-01-16 05:50,11.12,10.70
2026-01-16 06:00,11.12,10.76
2026-01-16 06:10,11.25,10.90
2026-01-16 06:20,11.44,11.07
2026-01-16 06:30,15.30,11.51
2026-01-16 06:40,16.58,11.92
2026-01-16 06:50,17.95,12.57
2026-01-16 07:00,20.27,13.23
2026-01-16 07:10,18.31,13.68
2026-01-16 07:20,16.92,13.94
2026-01-16 07:30,15.90,14.00
2026-01-16 07:40,15.29,13.99
2026-01-16 07:50,14.76,14.06
2026-01-16 08:00,14.56,14.04
2026-01-16 08:10,14.40,14.09
2026-01-16 08:20,14.18,14.04
2026-01-16 08:30,14.19,14.14
2026-01-16 08:40,14.37,14.22
2026-01-16 08:50,14.52,14.25
2026-01-16 09:00,17.96,14.70
2026-01-16 09:10,22.09,15.36
2026-01-16 09:20,27.26,16.43
2026-01-16 09:30,40.50,18.58
2026-01-16 09:40,44.24,20.60
2026-01-16 09:50,47.55,22.73
2026-01-16 10:00,56.30,25.10
2026-01-16 10:10,54.99,27.06
2026-01-16 10:20,51.29,28.30
2026-01-16 10:30,46.64,28.98
2026-01-16 10:40,45.60,29.31
2026-01-16 10:50,47.28,29.87
2026-01-16 11:00,47.54,30.40
2026-01-16 11:10,39.71,30.04
2026-01-16 11:20,34.03,29.26
2026-01-16 11:30,29.75,28.21
2026-01-16 11:40,26.68,27.16
2026-01-16 11:50,27.21,26.40
2026-01-16 12:00,26.90,25.71
2026-01-16 12:10,30.62,25.52
2026-01-16 12:20,35.93,25.76
2026-01-16 12:30,38.72,26.37
2026-01-16 12:40,33.62,26.31
2026-01-16 12:50,29.75,25.96
2026-01-16 13:00,27.06,25.46
2026-01-16 13:10,25.11,24.89
2026-01-16 13:20,23.53,24.29
2026-01-16 13:30,22.59,23.65
2026-01-16 13:40,21.83,23.10
2026-01-16 13:50,21.17,22.55
2026-01-16 14:00,20.81,22.19
2026-01-16 14:10,23.64,22.04
2026-01-16 14:20,25.71,22.18
2026-01-16 14:30,29.25,22.51
2026-01-16 14:40,26.75,22.73
2026-01-16 14:50,24.95,22.61
2026-01-16 15:00,23.44,22.39
2026-01-16 15:10,22.58,22.21
2026-01-16 15:20,34.90,23.11
2026-01-16 15:30,42.40,24.58
2026-01-16 15:40,43.60,25.81
2026-01-16 15:50,44.82,26.95
2026-01-16 16:00,49.91,28.29
2026-01-16 16:10,55.09,29.92
2026-01-16 16:20,58.48,31.64
2026-01-16 16:30,57.46,32.90
2026-01-16 16:40,60.51,34.12
2026-01-16 16:50,68.26,35.86
2026-01-16 17:00,71.56,37.56
2026-01-16 17:10,68.00,38.61
2026-01-16 17:20,55.26,38.25
2026-01-16 17:30,45.76,37.04
2026-01-16 17:40,38.56,35.54
2026-01-16 17:50,33.27,33.82
2026-01-16 18:00,29.36,31.95
2026-01-16 18:10,26.45,30.10
2026-01-16 18:20,24.02,28.53
2026-01-16 18:30,22.39,26.84
2026-01-16 18:40,21.07,25.46
2026-01-16 18:50,24.64,24.64
2026-01-16 19:00,29.98,24.44
2026-01-16 19:10,35.13,24.76
2026-01-16 19:20,36.14,24.97
2026-01-16 19:30,31.11,24.72
2026-01-16 19:40,27.15,24.17
2026-01-16 19:50,24.20,23.45
2026-01-16 20:00,21.96,22.57
2026-01-16 20:10,20.23,21.77
2026-01-16 20:20,18.95,20.85
2026-01-16 20:30,17.76,20.06
2026-01-16 20:40,17.02,19.24
2026-01-16 20:50,16.34,18.57
2026-01-16 21:00,15.76,17.89
2026-01-16 21:10,15.28,17.42
2026-01-16 21:20,14.82,16.72
2026-01-16 21:30,14.45,16.21
2026-01-16 21:40,14.15,15.76
2026-01-16 21:50,13.89,15.37
2026-01-16 22:00,13.64,14.97
2026-01-16 22:10,13.32,14.61
2026-01-16 22:20,13.02,14.21
2026-01-16 22:30,12.79,13.89
2026-01-16 22:40,12.59,13.62
2026-01-16 22:50,12.22,13.34
2026-01-16 23:00,11.97,13.05
2026-01-16 23:10,11.99,12.81
2026-01-16 23:20,11.56,12.56
2026-01-16 23:30,11.55,12.26
2026-01-16 23:40,11.24,12.08
2026-01-16 23:50,11.05,11.72
2026-01-17 00:00,10.82,11.56
2026-01-17 00:10,10.68,11.41
2026-01-17 00:20,10.36,11.09
2026-01-17 00:30,10.28,10.94
2026-01-17 00:40,10.26,10.79
2026-01-17 00:50,9.86,10.58
2026-01-17 01:00,9.73,10.35
2026-01-17 01:10,9.64,10.19
2026-01-17 01:20,9.51,10.01
2026-01-17 01:30,9.42,9.86
2026-01-17 01:40,9.22,9.70
2026-01-17 01:50,9.05,9.62
2026-01-17 02:00,9.04,9.47
2026-01-17 02:10,8.92,9.29
2026-01-17 02:20,8.72,9.25
2026-01-17 02:30,8.73,9.12
2026-01-17 02:40,8.67,9.04
2026-01-17 02:50,8.45,8.92
2026-01-17 03:00,8.63,8.84
2026-01-17 03:10,8.51,8.73
2026-01-17 03:20,8.52,8.69
2026-01-17 03:30,8.48,8.66
2026-01-17 03:40,8.39,8.57
2026-01-17 03:50,8.45,8.58
2026-01-17 04:00,8.41,8.54
2026-01-17 04:10,8.37,8.51
2026-01-17 04:20,8.26,8.51
2026-01-17 04:30,8.42,8.48
2026-01-17 04:40,8.50,8.56
2026-01-17 04:50,8.39,8.48
2026-01-17 05:00,8.71,8.52
2026-01-17 05:10,8.77,8.63
2026-01-17 05:20,8.66,8.61
2026-01-17 05:30,8.79,8.68
2026-01-17 05:40,8.86,8.82
2026-01-17 05:50,8.86,8.81
2026-01-17 06:00,9.14,8.89
2026-01-17 06:10,9.16,8.98
2026-01-17 06:20,9.26,9.01
2026-01-17 06:30,9.56,9.22
2026-01-17 06:40,9.50,9.25
2026-01-17 06:50,9.78,9.37
2026-01-17 07:00,9.81,9.48
2026-01-17 07:10,9.85,9.62
2026-01-17 07:20,13.18,9.99
2026-01-17 07:30,14.82,10.57
2026-01-17 07:40,16.88,11.10
2026-01-17 07:50,19.68,11.86
2026-01-17 08:00,21.42,12.67
2026-01-17 08:10,21.26,13.40
2026-01-17 08:20,18.76,13.69
2026-01-17 08:30,16.92,13.82
2026-01-17 08:40,15.71,13.88
2026-01-17 08:50,14.62,13.70
2026-01-17 09:00,17.83,13.98
2026-01-17 09:10,21.48,14.55
2026-01-17 09:20,19.37,14.81
2026-01-17 09:30,17.66,14.97
2026-01-17 09:40,16.54,15.03
2026-01-17 09:50,15.59,14.81
2026-01-17 10:00,15.13,14.70
2026-01-17 10:10,14.65,14.63
2026-01-17 10:20,14.47,14.52
2026-01-17 10:30,14.32,14.48
2026-01-17 10:40,14.26,14.40
2026-01-17 10:50,14.22,14.42
2026-01-17 11:00,14.34,14.38
2026-01-17 11:10,14.43,14.45
2026-01-17 11:20,14.58,14.51
2026-01-17 11:30,14.50,14.48
2026-01-17 11:40,14.79,14.60
2026-01-17 11:50,14.90,14.72
2026-01-17 12:00,14.91,14.77
2026-01-17 12:10,15.21,14.77
2026-01-17 12:20,15.19,15.04
2026-01-17 12:30,15.31,15.05
2026-01-17 12:40,15.46,15.13
2026-01-17 12:50,15.60,15.25
2026-01-17 13:00,15.59,15.44
2026-01-17 13:10,15.78,15.40
2026-01-17 13:20,15.67,15.51
2026-01-17 13:30,15.92,15.55
2026-01-17 13:40,18.34,15.86
2026-01-17 13:50,21.39,16.34
2026-01-17 14:00,23.27,17.01
2026-01-17 14:10,23.56,17.57
2026-01-17 14:20,21.54,17.75
2026-01-17 14:30,20.18,17.89
2026-01-17 14:40,19.05,17.81
2026-01-17 14:50,18.49,17.76
2026-01-17 15:00,17.75,17.56
2026-01-17 15:10,17.45,17.44
2026-01-17 15:20,16.99,17.22
2026-01-17 15:30,16.74,17.10
2026-01-17 15:40,16.67,16.94
2026-01-17 15:50,16.38,16.85
2026-01-17 16:00,16.27,16.65
2026-01-17 16:10,15.93,16.57
2026-01-17 16:20,15.99,16.36
2026-01-17 16:30,15.81,16.21
2026-01-17 16:40,15.63,16.05
2026-01-17 16:50,15.60,16.00
2026-01-17 17:00,19.64,16.25
2026-01-17 17:10,20.97,16.54
2026-01-17 17:20,19.31,16.61
2026-01-17 17:30,18.11,16.54
2026-01-17 17:40,17.20,16.48
2026-01-17 17:50,16.51,16.24
2026-01-17 18:00,15.82,16.03
2026-01-17 18:10,15.40,15.72
2026-01-17 18:20,14.91,15.42
2026-01-17 18:30,14.41,15.14
2026-01-17 18:40,14.20,14.91
2026-01-17 18:50,13.86,14.61
2026-01-17 19:00,13.57,14.46
2026-01-17 19:10,13.20,14.07
2026-01-17 19:20,13.05,13.86
2026-01-17 19:30,12.68,13.58
2026-01-17 19:40,12.54,13.36
2026-01-17 19:50,12.34,13.09
2026-01-17 20:00,12.04,12.83
2026-01-17 20:10,11.80,12.61
2026-01-17 20:20,11.50,12.21
2026-01-17 20:30,11.33,12.08
2026-01-17 20:40,11.21,11.78
2026-01-17 20:50,14.50,11.95
2026-01-17 21:00,15.74,12.07
2026-01-17 21:10,17.62,12.35
2026-01-17 21:20,20.45,12.81
2026-01-17 21:30,22.02,13.26
2026-01-17 21:40,21.55,13.71
2026-01-17 21:50,18.13,13.59
2026-01-17 22:00,15.69,13.27
2026-01-17 22:10,13.68,12.85
2026-01-17 22:20,12.10,12.28
2026-01-17 22:30,10.92,11.73
2026-01-17 22:40,10.03,11.12
2026-01-17 22:50,9.31,10.67
2026-01-17 23:00,8.65,10.04
2026-01-17 23:10,8.09,9.63
2026-01-17 23:20,7.59,9.09
2026-01-17 23:30,7.29,8.72
2026-01-17 23:40,6.89,8.28
2026-01-17 23:50,6.58,7.88
2026-01-18 00:00,6.33,7.59
2026-01-18 00:10,5.97,7.20
2026-01-18 00:20,5.95,6.92
2026-01-18 00:30,5.63,6.65
2026-01-18 00:40,5.30,6.29
2026-01-18 00:50,5.23,6.12
2026-01-18 01:00,5.00,5.82
2026-01-18 01:10,4.88,5.65
2026-01-18 01:20,4.71,5.34
2026-01-18 01:30,4.50,5.11
2026-01-18 01:40,4.40,4.99
2026-01-18 01:50,4.20,4.91
2026-01-18 02:00,4.21,4.70
2026-01-18 02:10,4.02,4.53
2026-01-18 02:20,4.02,4.35
2026-01-18 02:30,3.74,4.26
2026-01-18 02:40,3.76,4.16
2026-01-18 02:50,3.55,4.01
2026-01-18 03:00,3.52,3.86
2026-01-18 03:10,3.54,3.83
2026-01-18 03:20,3.37,3.73
2026-01-18 03:30,3.35,3.63
2026-01-18 03:40,3.31,3.63
2026-01-18 03:50,3.26,3.56
2026-01-18 04:00,3.44,3.44
2026-01-18 04:10,3.26,3.43
2026-01-18 04:20,3.19,3.43
2026-01-18 04:30,3.30,3.41
2026-01-18 04:40,3.47,3.38
2026-01-18 04:50,3.40,3.42
2026-01-18 05:00,3.34,3.37
2026-01-18 05:10,3.54,3.44
2026-01-18 05:20,3.49,3.40
2026-01-18 05:30,3.70,3.53
2026-01-18 05:40,3.67,3.53
2026-01-18 05:50,3.70,3.55
2026-01-18 06:00,3.80,3.64
2026-01-18 06:10,3.92,3.74
2026-01-18 06:20,4.00,3.76
2026-01-18 06:30,4.14,3.92
2026-01-18 06:40,7.17,4.33
2026-01-18 06:50,9.22,4.73
2026-01-18 07:00,12.31,5.32
2026-01-18 07:10,10.50,5.81
2026-01-18 07:20,9.02,6.09
2026-01-18 07:30,8.03,6.09
2026-01-18 07:40,7.41,6.22
2026-01-18 07:50,6.94,6.20
2026-01-18 08:00,6.63,6.17
2026-01-18 08:10,6.43,6.23
2026-01-18 08:20,6.13,6.23
2026-01-18 08:30,13.63,6.93
2026-01-18 08:40,20.45,8.09
2026-01-18 08:50,23.31,9.36
2026-01-18 09:00,23.44,10.33
2026-01-18 09:10,31.87,11.94
2026-01-18 09:20,44.03,14.53
2026-01-18 09:30,52.31,17.22
2026-01-18 09:40,51.88,19.53
2026-01-18 09:50,50.40,21.26
2026-01-18 10:00,42.93,22.02
2026-01-18 10:10,38.40,22.16
2026-01-18 10:20,33.77,22.06
2026-01-18 10:30,29.38,21.28
2026-01-18 10:40,26.72,20.64
2026-01-18 10:50,26.28,20.09
2026-01-18 11:00,25.69,19.56
2026-01-18 11:10,23.93,19.00
2026-01-18 11:20,22.25,18.40
2026-01-18 11:30,18.98,17.56
2026-01-18 11:40,16.44,16.74
2026-01-18 11:50,14.71,15.87
2026-01-18 12:00,13.24,15.03
2026-01-18 12:10,12.48,14.37
2026-01-18 12:20,11.60,13.67
2026-01-18 12:30,11.13,13.17
2026-01-18 12:40,10.88,12.65
2026-01-18 12:50,10.64,12.22
2026-01-18 13:00,10.48,11.86
2026-01-18 13:10,10.41,11.54
2026-01-18 13:20,10.37,11.33
2026-01-18 13:30,10.31,11.11
2026-01-18 13:40,10.23,10.99
2026-01-18 13:50,10.35,10.76
2026-01-18 14:00,10.26,10.81
2026-01-18 14:10,10.37,10.65
2026-01-18 14:20,10.40,10.57
2026-01-18 14:30,17.67,11.25
2026-01-18 14:40,24.64,12.30
2026-01-18 14:50,27.52,13.54
2026-01-18 15:00,27.52,14.46
2026-01-18 15:10,28.69,15.42
2026-01-18 15:20,32.29,16.53
2026-01-18 15:30,26.62,16.79
2026-01-18 15:40,22.23,16.65
2026-01-18 15:50,19.06,16.23
2026-01-18 16:00,16.74,15.75
2026-01-18 16:10,14.91,15.03
2026-01-18 16:20,16.79,14.72
2026-01-18 16:30,17.17,14.39
2026-01-18 16:40,17.73,14.32
2026-01-18 16:50,19.68,14.24
2026-01-18 17:00,20.97,14.48
2026-01-18 17:10,20.32,14.54
2026-01-18 17:20,19.60,14.46
2026-01-18 17:30,20.15,14.41
2026-01-18 17:40,26.53,14.95
2026-01-18 17:50,29.11,15.71
2026-01-18 18:00,28.12,16.06
2026-01-18 18:10,29.01,16.47
2026-01-18 18:20,32.54,17.12
2026-01-18 18:30,34.80,17.85
2026-01-18 18:40,33.27,18.21
2026-01-18 18:50,31.25,18.39
2026-01-18 19:00,32.61,18.60
2026-01-18 19:10,32.89,18.84
2026-01-18 19:20,31.52,18.86
2026-01-18 19:30,28.35,18.55
2026-01-18 19:40,27.09,18.15
2026-01-18 19:50,28.46,17.93
2026-01-18 20:00,29.02,17.72
2026-01-18 20:10,27.06,17.49
2026-01-18 20:20,24.88,16.98
2026-01-18 20:30,19.64,16.14
2026-01-18 20:40,15.60,14.90
2026-01-18 20:50,12.56,13.69
2026-01-18 21:00,10.26,12.60
2026-01-18 21:10,8.52,11.32
2026-01-18 21:20,7.18,10.19
2026-01-18 21:30,6.04,9.17
2026-01-18 21:40,5.17,8.15
2026-01-18 21:50,4.47,7.37
2026-01-18 22:00,3.67,6.44
2026-01-18 22:10,3.26,5.89
2026-01-18 22:20,2.88,5.21
2026-01-18 22:30,2.45,4.57
2026-01-18 22:40,2.17,4.08
2026-01-18 22:50,1.86,3.58
2026-01-18 23:00,1.49,3.16
2026-01-18 23:10,1.27,2.75
2026-01-18 23:20,0.80,2.37
2026-01-18 23:30,0.56,1.98
2026-01-18 23:40,0.45,1.62
2026-01-18 23:50,0.26,1.34
2026-01-19 00:00,-0.03,0.93
