id,value,resistance,count
L010,0.1 mH,0.12,4
L015,0.15 mH,0.15,2
L022,0.22 mH,0.18,6
L027,0.27 mH,0.20,3
L033,0.33 mH,0.23,2
L039,0.39 mH,0.25,4
L047,0.47 mH,0.28,2
L056,0.56 mH,0.31,6
L068,0.68 mH,0.34,3
L082,0.82 mH,0.38,2
L100,1 mH,0.42,4
L120,1.2 mH,0.46,2
L150,1.5 mH,0.52,6
L180,1.8 mH,0.58,3
L220,2.2 mH,0.65,2
L270,2.7 mH,0.73,4
L330,3.3 mH,0.81,2
L390,3.9 mH,0.89,6
C010,1 uF,0.02,4
C015,1.5 uF,0.02,2
C022,2.2 uF,0.02,5
C027,2.7 uF,0.02,2
C033,3.3 uF,0.02,8
C039,3.9 uF,0.02,1
C047,4.7 uF,0.02,4
C056,5.6 uF,0.02,2
C068,6.8 uF,0.02,5
C082,8.2 uF,0.02,2
C100,10 uF,0.02,8
C120,12 uF,0.02,1
C150,15 uF,0.02,4
C180,18 uF,0.02,2
C220,22 uF,0.15,5
C270,27 uF,0.15,2
C330,33 uF,0.15,8
C470,47 uF,0.15,1
C680,68 uF,0.15,4
R010,1 ohm,,10
R015,1.5 ohm,,4
R022,2.2 ohm,,6
R027,2.7 ohm,,10
R033,3.3 ohm,,4
R039,3.9 ohm,,6
R047,4.7 ohm,,10
R056,5.6 ohm,,4
R068,6.8 ohm,,6
R082,8.2 ohm,,10
R100,10 ohm,,4
R150,15 ohm,,6
R220,22 ohm,,10
R330,33 ohm,,4
