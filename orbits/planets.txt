# The planets' mean orbits at J2000, rounded. Lengths are in AU, and angles in degrees.
planet Mercury  a=0.387099   e=0.205636  i=7.0050  node=48.3308   peri=29.1270
planet Venus    a=0.723336   e=0.006777  i=3.3947  node=76.6798   peri=54.9226
planet Earth    a=1.000003   e=0.016711  i=0       node=0         peri=102.9377
planet Mars     a=1.523710   e=0.093394  i=1.8497  node=49.5595   peri=286.4968
planet Jupiter  a=5.202887   e=0.048386  i=1.3044  node=100.4739  peri=274.2546
planet Saturn   a=9.536676   e=0.053862  i=2.4860  node=113.6624  peri=338.9365
planet Uranus   a=19.189165  e=0.047257  i=0.7726  node=74.0169   peri=96.9374
planet Neptune  a=30.069923  e=0.008590  i=1.7700  node=131.7842  peri=273.1805
