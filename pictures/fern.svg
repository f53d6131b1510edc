<svg xmlns="http://www.w3.org/2000/svg" xmlns:xlink="http://www.w3.org/1999/xlink"
  width="1400" height="900" viewBox="0 0 1400 900" stroke-linejoin="round">
<title>A collage, and the ornament that grows from it</title>
<defs><path id="outline" d="M49.75,100 49,100 49,89 46.907,88.781 44.858,88.432 42.854,87.953 40.893,87.343 38.978,86.604 37.107,85.734 35.28,84.734 33.497,83.604 31.759,82.343 30.065,80.953 28.416,79.432 26.811,77.781 25.25,76 25.547,72.757 25.976,69.493 26.535,66.214 27.224,62.926 28.04,59.634 28.982,56.345 30.049,53.064 31.24,49.797 32.553,46.55 33.987,43.328 35.54,40.138 37.212,36.985 39,33.875 40.904,30.814 42.921,27.807 45.052,24.861 47.293,21.981 49.645,19.173 52.105,16.443 54.672,13.797 57.345,11.24 60.123,8.778 63.003,6.418 65.986,4.164 69.068,2.023 72.25,0 71.361,2.908 70.609,5.87 69.986,8.882 69.486,11.94 69.102,15.04 68.826,18.179 68.652,21.352 68.572,24.556 68.579,27.786 68.666,31.04 68.826,34.313 69.052,37.601 69.337,40.901 69.673,44.209 70.054,47.52 70.472,50.831 70.921,54.139 71.393,57.439 71.881,60.727 72.378,64 72.877,67.254 73.371,70.484 73.852,73.688 74.314,76.861 74.75,80 72.814,81.562 70.824,82.975 68.781,84.24 66.684,85.355 64.533,86.322 62.329,87.14 60.07,87.81 57.758,88.331 55.393,88.702 52.973,88.926 50.5,89 50.5,100Z"/></defs>
<rect width="1400" height="900" fill="#fbf7ec"/>
<g id="collage" transform="matrix(4.188948,0,0,4.188948,80.553,241.105)"
  font-family="Georgia, serif" font-size="3" text-anchor="middle" fill="#264032">
<g stroke="#264032" stroke-width="0.3">
<use xlink:href="#outline" transform="matrix(1,0,0,1,0,0)" fill="#f2efdc"/>
<g fill-opacity="0.65">
<use xlink:href="#outline" transform="matrix(0.86947,0.030363,-0.030363,0.86947,9.48,-2.458)" fill="#0c4f3b"/>
<use xlink:href="#outline" transform="matrix(-0.096203,-0.297849,-0.297849,0.096203,82.271,91.098)" fill="#45743b"/>
<use xlink:href="#outline" transform="matrix(0.175078,-0.287953,0.287953,0.175078,13.295,84.218)" fill="#8c9328"/>
</g></g>
<path d='M0 0V100M0 0H100M10 0V100M0 10H100M20 0V100M0 20H100M30 0V100M0 30H100M40 0V100M0 40H100M50 0V100M0 50H100M60 0V100M0 60H100M70 0V100M0 70H100M80 0V100M0 80H100M90 0V100M0 90H100M100 0V100M0 100H100' stroke='#264032' stroke-width='0.1' stroke-opacity='0.4'/><text x='0' y='-2.5'>0</text><text x='-4.5' y='1'>0</text><text x='10' y='-2.5'>10</text><text x='-4.5' y='11'>10</text><text x='20' y='-2.5'>20</text><text x='-4.5' y='21'>20</text><text x='30' y='-2.5'>30</text><text x='-4.5' y='31'>30</text><text x='40' y='-2.5'>40</text><text x='-4.5' y='41'>40</text><text x='50' y='-2.5'>50</text><text x='-4.5' y='51'>50</text><text x='60' y='-2.5'>60</text><text x='-4.5' y='61'>60</text><text x='70' y='-2.5'>70</text><text x='-4.5' y='71'>70</text><text x='80' y='-2.5'>80</text><text x='-4.5' y='81'>80</text><text x='90' y='-2.5'>90</text><text x='-4.5' y='91'>90</text><text x='100' y='-2.5'>100</text><text x='-4.5' y='101'>100</text>
<g transform="translate(49.7,86)"><circle r="2.2"/>
<text y="1" fill="#fbf7ec">1</text></g>
<g transform="translate(47.7,85.9)"><circle r="2.2"/>
<text y="1" fill="#fbf7ec">2</text></g>
<g transform="translate(50.8,87.4)"><circle r="2.2"/>
<text y="1" fill="#fbf7ec">3</text></g>
</g>
<g id="ornament" transform="matrix(7.860298,0,0,7.860298,566.985,63.97)">
<g id="washes" stroke="#8c9660" stroke-width="0.2">
<use xlink:href="#outline" transform="matrix(1,0,0,1,0,0)" fill="#f2efdc"/>
<use xlink:href="#outline" transform="matrix(0.86947,0.030363,-0.030363,0.86947,9.48,-2.458)" fill="#edecd6"/>
<use xlink:href="#outline" transform="matrix(-0.096203,-0.297849,-0.297849,0.096203,82.271,91.098)" fill="#d7dfbc"/>
<use xlink:href="#outline" transform="matrix(0.175078,-0.287953,0.287953,0.175078,13.295,84.218)" fill="#d8e0bd"/>
<use xlink:href="#outline" transform="matrix(0.755056,0.052799,-0.052799,0.755056,17.797,-4.306)" fill="#e8ead1"/>
<use xlink:href="#outline" transform="matrix(-0.074602,-0.261892,-0.261892,0.074602,78.246,79.247)" fill="#d5deba"/>
<use xlink:href="#outline" transform="matrix(0.160968,-0.24505,0.24505,0.160968,18.482,71.171)" fill="#d6debb"/>
<use xlink:href="#outline" transform="matrix(0.654896,0.068832,-0.068832,0.654896,25.085,-5.661)" fill="#e4e7cc"/>
<use xlink:href="#outline" transform="matrix(-0.056912,-0.229972,-0.229972,0.056912,75.107,68.821)" fill="#d4ddb8"/>
<use xlink:href="#outline" transform="matrix(0.147397,-0.208177,0.208177,0.147397,23.389,59.985)" fill="#d5deb9"/>
<use xlink:href="#outline" transform="matrix(0.567322,0.079732,-0.079732,0.567322,31.463,-6.618)" fill="#e1e5c8"/>
<use xlink:href="#outline" transform="matrix(-0.042501,-0.201682,-0.201682,0.042501,72.694,59.661)" fill="#d3dcb7"/>
<use xlink:href="#outline" transform="matrix(0.134478,-0.176528,0.176528,0.134478,27.995,50.408)" fill="#d3ddb7"/>
<use xlink:href="#outline" transform="matrix(0.490849,0.08655,-0.08655,0.490849,37.037,-7.257)" fill="#dee3c4"/>
<use xlink:href="#outline" transform="matrix(-0.03083,-0.176647,-0.176647,0.03083,70.874,51.623)" fill="#d2dcb5"/>
<use xlink:href="#outline" transform="matrix(0.122285,-0.149403,0.149403,0.122285,32.29,42.22)" fill="#d2dcb6"/>
<use xlink:href="#outline" transform="matrix(0.42415,0.090156,-0.090156,0.42415,41.903,-7.643)" fill="#dce2c1"/>
<use xlink:href="#outline" transform="matrix(-0.021442,-0.154525,-0.154525,0.021442,69.535,44.579)" fill="#d1dbb4"/>
<use xlink:href="#outline" transform="matrix(0.110859,-0.126188,0.126188,0.110859,36.274,35.232)" fill="#d1dbb5"/>
<use xlink:href="#outline" transform="matrix(0.366049,0.091266,-0.091266,0.366049,46.146,-7.83)" fill="#d9e0bf"/>
<use xlink:href="#outline" transform="matrix(-0.013952,-0.135006,-0.135006,0.013952,68.585,38.414)" fill="#d0dbb3"/>
<use xlink:href="#outline" transform="matrix(0.10022,-0.106351,0.106351,0.10022,39.949,29.277)" fill="#d1dbb4"/>
<use xlink:href="#outline" transform="matrix(0.315497,0.090467,-0.090467,0.315497,49.84,-7.865)" fill="#d8dfbc"/>
<use xlink:href="#outline" transform="matrix(-0.008031,-0.117807,-0.117807,0.008031,67.947,33.025)" fill="#cfdab3"/>
<use xlink:href="#outline" transform="matrix(0.090367,-0.089426,0.089426,0.090367,43.326,24.211)" fill="#d0dab3"/>
<use xlink:href="#outline" transform="matrix(0.160968,-0.24505,0.24505,0.160968,14.247,81.058)" fill="#d6debb"/>
<use xlink:href="#outline" transform="matrix(-0.102609,-0.024445,-0.024445,0.102609,53.93,76.477)" fill="#cfdab2"/>
<use xlink:href="#outline" transform="matrix(-0.052264,-0.100828,0.100828,-0.052264,39.873,95.134)" fill="#cfdab2"/>
<use xlink:href="#outline" transform="matrix(0.271569,0.088238,-0.088238,0.271569,53.053,-7.782)" fill="#d6deba"/>
<use xlink:href="#outline" transform="matrix(-0.003406,-0.102674,-0.102674,0.003406,67.555,28.319)" fill="#cfdab2"/>
<use xlink:href="#outline" transform="matrix(0.081287,-0.075009,0.075009,0.081287,46.416,19.909)" fill="#cfdab2"/>
<use xlink:href="#outline" transform="matrix(-0.092689,-0.25605,-0.25605,0.092689,82.091,88.038)" fill="#d5deba"/>
<use xlink:href="#outline" transform="matrix(0.097969,0,0,0.097969,47.223,75.357)" fill="#cfdab2"/>
<use xlink:href="#outline" transform="matrix(0.068923,-0.079849,-0.079849,-0.068923,55.908,95.24)" fill="#cfdab2"/>
<use xlink:href="#outline" transform="matrix(0.147397,-0.208177,0.208177,0.147397,15.17,78.339)" fill="#d5deb9"/>
<use xlink:href="#outline" transform="matrix(-0.088474,-0.02437,-0.02437,0.088474,49.813,75.561)" fill="#cedab1"/>
<use xlink:href="#outline" transform="matrix(-0.042381,-0.089254,0.089254,-0.042381,37.024,91.356)" fill="#cfdab2"/>
<use xlink:href="#outline" transform="matrix(0.147397,-0.208177,0.208177,0.147397,19.406,68.452)" fill="#d5deb9"/>
<use xlink:href="#outline" transform="matrix(-0.088474,-0.02437,-0.02437,0.088474,54.049,65.674)" fill="#cedab1"/>
<use xlink:href="#outline" transform="matrix(-0.042381,-0.089254,0.089254,-0.042381,41.26,81.47)" fill="#cfdab2"/>
<use xlink:href="#outline" transform="matrix(0.233442,0.084966,-0.084966,0.233442,55.845,-7.613)" fill="#d4ddb9"/>
<use xlink:href="#outline" transform="matrix(0.072954,-0.06275,0.06275,0.072954,49.233,16.262)" fill="#cfdab2"/>
<use xlink:href="#outline" transform="matrix(-0.072816,-0.225442,-0.225442,0.072816,78.183,76.581)" fill="#d4ddb8"/>
<use xlink:href="#outline" transform="matrix(0.062351,-0.067333,-0.067333,-0.062351,55.199,82.048)" fill="#cedab1"/>
<use xlink:href="#outline" transform="matrix(-0.088364,-0.219813,-0.219813,0.088364,81.842,85.382)" fill="#d4ddb8"/>
<use xlink:href="#outline" transform="matrix(0.057502,-0.071519,-0.071519,-0.057502,59.295,92.44)" fill="#cedab1"/>
<use xlink:href="#outline" transform="matrix(0.134478,-0.176528,0.176528,0.134478,24.275,57.649)" fill="#d3ddb7"/>
<use xlink:href="#outline" transform="matrix(0.134478,-0.176528,0.176528,0.134478,16.056,76.003)" fill="#d3ddb7"/>
<use xlink:href="#outline" transform="matrix(0.134478,-0.176528,0.176528,0.134478,20.292,66.117)" fill="#d3ddb7"/>
<use xlink:href="#outline" transform="matrix(0.200391,0.080963,-0.080963,0.200391,58.267,-7.381)" fill="#d3ddb7"/>
<use xlink:href="#outline" transform="matrix(-0.056466,-0.198226,-0.198226,0.056466,75.132,66.501)" fill="#d3dcb7"/>
<use xlink:href="#outline" transform="matrix(-0.070156,-0.193804,-0.193804,0.070156,78.046,74.265)" fill="#d3dcb7"/>
<use xlink:href="#outline" transform="matrix(-0.083504,-0.188438,-0.188438,0.083504,81.544,83.081)" fill="#d3dcb7"/>
<use xlink:href="#outline" transform="matrix(0.122285,-0.149403,0.149403,0.122285,25.116,55.645)" fill="#d2dcb6"/>
<use xlink:href="#outline" transform="matrix(0.122285,-0.149403,0.149403,0.122285,16.897,73.999)" fill="#d2dcb6"/>
<use xlink:href="#outline" transform="matrix(0.122285,-0.149403,0.149403,0.122285,21.133,64.113)" fill="#d2dcb6"/>
<use xlink:href="#outline" transform="matrix(0.122285,-0.149403,0.149403,0.122285,28.836,48.404)" fill="#d2dcb6"/>
<use xlink:href="#outline" transform="matrix(0.171775,0.076479,-0.076479,0.171775,60.365,-7.106)" fill="#d2dcb6"/>
<use xlink:href="#outline" transform="matrix(-0.043077,-0.174066,-0.174066,0.043077,72.786,57.644)" fill="#d2dcb5"/>
<use xlink:href="#outline" transform="matrix(-0.055114,-0.170637,-0.170637,0.055114,75.084,64.483)" fill="#d2dcb5"/>
<use xlink:href="#outline" transform="matrix(-0.066883,-0.166377,-0.166377,0.066883,77.858,72.255)" fill="#d2dcb5"/>
<use xlink:href="#outline" transform="matrix(-0.078326,-0.161306,-0.161306,0.078326,81.215,81.09)" fill="#d2dcb5"/>
<use xlink:href="#outline" transform="matrix(0.110859,-0.126188,0.126188,0.110859,33.082,40.503)" fill="#d1dbb5"/>
<use xlink:href="#outline" transform="matrix(0.110859,-0.126188,0.126188,0.110859,25.908,53.928)" fill="#d1dbb5"/>
<use xlink:href="#outline" transform="matrix(0.110859,-0.126188,0.126188,0.110859,17.689,72.282)" fill="#d1dbb5"/>
<use xlink:href="#outline" transform="matrix(0.110859,-0.126188,0.126188,0.110859,21.925,62.396)" fill="#d1dbb5"/>
<use xlink:href="#outline" transform="matrix(0.110859,-0.126188,0.126188,0.110859,29.628,46.687)" fill="#d1dbb5"/>
<use xlink:href="#outline" transform="matrix(0.147032,0.071712,-0.071712,0.147032,62.182,-6.803)" fill="#d1dbb5"/>
<use xlink:href="#outline" transform="matrix(-0.032169,-0.152653,-0.152653,0.032169,71.015,49.873)" fill="#d1dbb4"/>
<use xlink:href="#outline" transform="matrix(-0.042739,-0.150037,-0.150037,0.042739,72.806,55.888)" fill="#d1dbb4"/>
<use xlink:href="#outline" transform="matrix(-0.053101,-0.14669,-0.14669,0.053101,74.981,62.73)" fill="#d1dbb4"/>
<use xlink:href="#outline" transform="matrix(-0.063204,-0.142629,-0.142629,0.063204,77.632,70.514)" fill="#d1dbb4"/>
<use xlink:href="#outline" transform="matrix(-0.073,-0.137873,-0.137873,0.073,80.869,79.368)" fill="#d1dbb4"/>
<use xlink:href="#outline" transform="matrix(0.10022,-0.106351,0.106351,0.10022,33.823,39.035)" fill="#d1dbb4"/>
<use xlink:href="#outline" transform="matrix(0.10022,-0.106351,0.106351,0.10022,26.649,52.459)" fill="#d1dbb4"/>
<use xlink:href="#outline" transform="matrix(0.10022,-0.106351,0.106351,0.10022,18.43,70.814)" fill="#d1dbb4"/>
<use xlink:href="#outline" transform="matrix(0.10022,-0.106351,0.106351,0.10022,22.666,60.927)" fill="#d1dbb4"/>
<use xlink:href="#outline" transform="matrix(0.10022,-0.106351,0.106351,0.10022,30.369,45.218)" fill="#d1dbb4"/>
<use xlink:href="#outline" transform="matrix(0.10022,-0.106351,0.106351,0.10022,37.015,33.763)" fill="#d1dbb4"/>
<use xlink:href="#outline" transform="matrix(0.125662,0.066816,-0.066816,0.125662,63.752,-6.485)" fill="#d0dbb4"/>
<use xlink:href="#outline" transform="matrix(-0.032605,-0.13175,-0.13175,0.032605,71.086,48.346)" fill="#d0dbb3"/>
<use xlink:href="#outline" transform="matrix(-0.041716,-0.129155,-0.129155,0.041716,72.769,54.361)" fill="#d0dbb3"/>
<use xlink:href="#outline" transform="matrix(-0.050624,-0.125931,-0.125931,0.050624,74.838,61.209)" fill="#d0dbb3"/>
<use xlink:href="#outline" transform="matrix(-0.059285,-0.122092,-0.122092,0.059285,77.384,69.006)" fill="#d0dbb3"/>
<use xlink:href="#outline" transform="matrix(-0.067657,-0.11766,-0.11766,0.067657,80.516,77.882)" fill="#d0dbb3"/>
<use xlink:href="#outline" transform="matrix(-0.023335,-0.133704,-0.133704,0.023335,69.712,43.061)" fill="#d0dbb3"/>
<use xlink:href="#outline" transform="matrix(0.090367,-0.089426,0.089426,0.090367,40.638,28.023)" fill="#d0dab3"/>
<use xlink:href="#outline" transform="matrix(0.090367,-0.089426,0.089426,0.090367,34.512,37.78)" fill="#d0dab3"/>
<use xlink:href="#outline" transform="matrix(0.090367,-0.089426,0.089426,0.090367,27.337,51.205)" fill="#d0dab3"/>
<use xlink:href="#outline" transform="matrix(0.090367,-0.089426,0.089426,0.090367,19.119,69.559)" fill="#d0dab3"/>
<use xlink:href="#outline" transform="matrix(0.090367,-0.089426,0.089426,0.090367,23.355,59.672)" fill="#d0dab3"/>
<use xlink:href="#outline" transform="matrix(0.090367,-0.089426,0.089426,0.090367,31.058,43.963)" fill="#d0dab3"/>
<use xlink:href="#outline" transform="matrix(0.090367,-0.089426,0.089426,0.090367,37.703,32.509)" fill="#d0dab3"/>
<use xlink:href="#outline" transform="matrix(0.107231,0.06191,-0.06191,0.107231,65.107,-6.16)" fill="#d0dab3"/>
<use xlink:href="#outline" transform="matrix(-0.032349,-0.113563,-0.113563,0.032349,71.1,47.017)" fill="#cfdab3"/>
<use xlink:href="#outline" transform="matrix(-0.040192,-0.11103,-0.11103,0.040192,72.691,53.034)" fill="#cfdab3"/>
<use xlink:href="#outline" transform="matrix(-0.047839,-0.107956,-0.107956,0.047839,74.668,59.891)" fill="#cfdab3"/>
<use xlink:href="#outline" transform="matrix(-0.055254,-0.104356,-0.104356,0.055254,77.122,67.703)" fill="#cfdab3"/>
<use xlink:href="#outline" transform="matrix(-0.062398,-0.100247,-0.100247,0.062398,80.164,76.6)" fill="#cfdab3"/>
<use xlink:href="#outline" transform="matrix(-0.024349,-0.115543,-0.115543,0.024349,69.819,41.737)" fill="#cfdab3"/>
<use xlink:href="#outline" transform="matrix(-0.01623,-0.11696,-0.11696,0.01623,68.785,37.1)" fill="#cfdab3"/>
<use xlink:href="#outline" transform="matrix(0.081287,-0.075009,0.075009,0.081287,41.275,26.953)" fill="#cfdab2"/>
<use xlink:href="#outline" transform="matrix(0.081287,-0.075009,0.075009,0.081287,43.963,23.141)" fill="#cfdab2"/>
<use xlink:href="#outline" transform="matrix(0.081287,-0.075009,0.075009,0.081287,35.149,36.71)" fill="#cfdab2"/>
<use xlink:href="#outline" transform="matrix(0.081287,-0.075009,0.075009,0.081287,27.974,50.135)" fill="#cfdab2"/>
<use xlink:href="#outline" transform="matrix(0.081287,-0.075009,0.075009,0.081287,19.756,68.489)" fill="#cfdab2"/>
<use xlink:href="#outline" transform="matrix(0.081287,-0.075009,0.075009,0.081287,23.991,58.603)" fill="#cfdab2"/>
<use xlink:href="#outline" transform="matrix(0.081287,-0.075009,0.075009,0.081287,31.695,42.894)" fill="#cfdab2"/>
<use xlink:href="#outline" transform="matrix(0.081287,-0.075009,0.075009,0.081287,38.34,31.439)" fill="#cfdab2"/>
<use xlink:href="#outline" transform="matrix(0.091354,0.057084,-0.057084,0.091354,66.276,-5.837)" fill="#cfdab2"/>
<use xlink:href="#outline" transform="matrix(-0.01056,-0.102186,-0.102186,0.01056,68.16,31.888)" fill="#cfdab2"/>
<use xlink:href="#outline" transform="matrix(-0.031575,-0.097758,-0.097758,0.031575,71.073,45.861)" fill="#cfdab2"/>
<use xlink:href="#outline" transform="matrix(-0.038317,-0.095317,-0.095317,0.038317,72.583,51.883)" fill="#cfdab2"/>
<use xlink:href="#outline" transform="matrix(-0.044873,-0.092412,-0.092412,0.044873,74.48,58.75)" fill="#cfdab2"/>
<use xlink:href="#outline" transform="matrix(-0.05121,-0.089057,-0.089057,0.05121,76.854,66.578)" fill="#cfdab2"/>
<use xlink:href="#outline" transform="matrix(-0.057297,-0.085267,-0.085267,0.057297,79.819,75.496)" fill="#cfdab2"/>
<use xlink:href="#outline" transform="matrix(-0.024679,-0.099722,-0.099722,0.024679,69.872,40.581)" fill="#cfdab2"/>
<use xlink:href="#outline" transform="matrix(-0.017662,-0.101201,-0.101201,0.017662,68.918,35.951)" fill="#cfdab2"/>
<use xlink:href="#outline" transform="matrix(-0.042381,-0.089254,0.089254,-0.042381,39.13,94.307)" fill="#cfdab2"/>
<use xlink:href="#outline" transform="matrix(0.072954,-0.06275,0.06275,0.072954,41.861,26.042)" fill="#cfdab2"/>
<use xlink:href="#outline" transform="matrix(0.072954,-0.06275,0.06275,0.072954,47.002,18.998)" fill="#cfdab2"/>
<use xlink:href="#outline" transform="matrix(0.072954,-0.06275,0.06275,0.072954,44.549,22.23)" fill="#cfdab2"/>
<use xlink:href="#outline" transform="matrix(0.072954,-0.06275,0.06275,0.072954,35.735,35.799)" fill="#cfdab2"/>
<use xlink:href="#outline" transform="matrix(0.072954,-0.06275,0.06275,0.072954,28.561,49.224)" fill="#cfdab2"/>
<use xlink:href="#outline" transform="matrix(0.072954,-0.06275,0.06275,0.072954,20.342,67.578)" fill="#cfdab2"/>
<use xlink:href="#outline" transform="matrix(0.072954,-0.06275,0.06275,0.072954,24.578,57.692)" fill="#cfdab2"/>
<use xlink:href="#outline" transform="matrix(0.072954,-0.06275,0.06275,0.072954,32.281,41.983)" fill="#cfdab2"/>
<use xlink:href="#outline" transform="matrix(0.072954,-0.06275,0.06275,0.072954,38.926,30.528)" fill="#cfdab2"/>
<use xlink:href="#outline" transform="matrix(0.077697,0.052407,-0.052407,0.077697,67.282,-5.52)" fill="#cfdab1"/>
<use xlink:href="#outline" transform="matrix(-0.089958,-0.018139,-0.018139,0.089958,53.018,75.993)" fill="#cedab1"/>
<use xlink:href="#outline" transform="matrix(0.057502,-0.071519,-0.071519,-0.057502,56.757,94.652)" fill="#cedab1"/>
</g>
<g id="leaves" stroke="#fbf7ec" stroke-width="4" paint-order="stroke">
<use xlink:href="#outline" transform="matrix(0.000156,-0.089375,-0.089375,-0.000156,67.357,24.216)" fill="#1c5b3d"/>
<use xlink:href="#outline" transform="matrix(0.085181,0.002975,-0.002975,0.085181,48.251,64.497)" fill="#3b6e3c"/>
<use xlink:href="#outline" transform="matrix(0.085181,-0.002975,0.002975,0.085181,51.14,75.416)" fill="#386c3c"/>
<use xlink:href="#outline" transform="matrix(-0.076185,-0.023875,-0.023875,0.076185,54.48,56.285)" fill="#4c773a"/>
<use xlink:href="#outline" transform="matrix(-0.034139,-0.078891,0.078891,-0.034139,42.881,69.631)" fill="#608136"/>
<use xlink:href="#outline" transform="matrix(-0.076185,-0.023875,-0.023875,0.076185,46.261,74.64)" fill="#44733b"/>
<use xlink:href="#outline" transform="matrix(-0.034139,-0.078891,0.078891,-0.034139,34.662,87.985)" fill="#587d37"/>
<use xlink:href="#outline" transform="matrix(-0.076185,-0.023875,-0.023875,0.076185,50.497,64.753)" fill="#48753a"/>
<use xlink:href="#outline" transform="matrix(-0.034139,-0.078891,0.078891,-0.034139,38.898,78.098)" fill="#5c7f37"/>
<use xlink:href="#outline" transform="matrix(0.002849,-0.077704,-0.077704,-0.002849,67.31,20.643)" fill="#1c5b3d"/>
<use xlink:href="#outline" transform="matrix(0.065337,-0.052344,0.052344,0.065337,51.793,13.176)" fill="#2d663d"/>
<use xlink:href="#outline" transform="matrix(0.073972,0.005173,-0.005173,0.073972,49.475,55.086)" fill="#33693d"/>
<use xlink:href="#outline" transform="matrix(0.056257,-0.056651,-0.056651,-0.056257,54.982,70.557)" fill="#45743b"/>
<use xlink:href="#outline" transform="matrix(0.074153,0,0,0.074153,51.655,64.667)" fill="#31683d"/>
<use xlink:href="#outline" transform="matrix(0.052168,-0.060437,-0.060437,-0.052168,58.228,79.716)" fill="#43733b"/>
<use xlink:href="#outline" transform="matrix(0.073972,-0.005173,0.005173,0.073972,54.547,75.348)" fill="#2f673d"/>
<use xlink:href="#outline" transform="matrix(0.047825,-0.063929,-0.063929,-0.047825,62.155,89.902)" fill="#42723b"/>
<use xlink:href="#outline" transform="matrix(-0.065516,-0.023072,-0.023072,0.065516,51.42,55.376)" fill="#3c6f3c"/>
<use xlink:href="#outline" transform="matrix(-0.027288,-0.06963,0.06963,-0.027288,40.929,66.628)" fill="#507939"/>
<use xlink:href="#outline" transform="matrix(-0.065516,-0.023072,-0.023072,0.065516,43.201,73.731)" fill="#386c3c"/>
<use xlink:href="#outline" transform="matrix(-0.027288,-0.06963,0.06963,-0.027288,32.711,84.982)" fill="#4a773a"/>
<use xlink:href="#outline" transform="matrix(-0.065516,-0.023072,-0.023072,0.065516,47.437,63.844)" fill="#3a6e3c"/>
<use xlink:href="#outline" transform="matrix(-0.027288,-0.06963,0.06963,-0.027288,36.946,75.095)" fill="#4d783a"/>
<use xlink:href="#outline" transform="matrix(-0.065516,-0.023072,-0.023072,0.065516,55.14,48.135)" fill="#3f713c"/>
<use xlink:href="#outline" transform="matrix(-0.027288,-0.06963,0.06963,-0.027288,44.65,59.386)" fill="#537b38"/>
<use xlink:href="#outline" transform="matrix(0.004837,-0.067475,-0.067475,-0.004837,67.377,17.535)" fill="#1c5b3d"/>
<use xlink:href="#outline" transform="matrix(0.058398,-0.043528,0.043528,0.058398,54.112,10.571)" fill="#2d663d"/>
<use xlink:href="#outline" transform="matrix(0.064159,0.006743,-0.006743,0.064159,50.824,46.94)" fill="#2d663d"/>
<use xlink:href="#outline" transform="matrix(0.050634,-0.047548,-0.047548,-0.050634,55.143,60.559)" fill="#3f703c"/>
<use xlink:href="#outline" transform="matrix(0.064474,0.002251,-0.002251,0.064474,52.429,55.337)" fill="#2c653d"/>
<use xlink:href="#outline" transform="matrix(0.047194,-0.050965,-0.050965,-0.047194,57.688,68.621)" fill="#3e703c"/>
<use xlink:href="#outline" transform="matrix(0.064474,-0.002251,0.002251,0.064474,54.619,64.711)" fill="#2b643d"/>
<use xlink:href="#outline" transform="matrix(0.043524,-0.054132,-0.054132,-0.043524,60.792,77.597)" fill="#3c6f3c"/>
<use xlink:href="#outline" transform="matrix(0.064159,-0.006743,0.006743,0.064159,57.508,75.186)" fill="#2a643d"/>
<use xlink:href="#outline" transform="matrix(0.039642,-0.057037,-0.057037,-0.039642,64.564,87.609)" fill="#3b6e3c"/>
<use xlink:href="#outline" transform="matrix(-0.056264,-0.022049,-0.022049,0.056264,55.961,41.069)" fill="#366b3c"/>
<use xlink:href="#outline" transform="matrix(-0.021612,-0.061369,0.061369,-0.021612,46.498,50.533)" fill="#49763a"/>
<use xlink:href="#outline" transform="matrix(-0.056264,-0.022049,-0.022049,0.056264,48.787,54.493)" fill="#32693d"/>
<use xlink:href="#outline" transform="matrix(-0.021612,-0.061369,0.061369,-0.021612,39.324,63.957)" fill="#45743b"/>
<use xlink:href="#outline" transform="matrix(-0.056264,-0.022049,-0.022049,0.056264,40.568,72.848)" fill="#2f673d"/>
<use xlink:href="#outline" transform="matrix(-0.021612,-0.061369,0.061369,-0.021612,31.105,82.312)" fill="#41723b"/>
<use xlink:href="#outline" transform="matrix(-0.056264,-0.022049,-0.022049,0.056264,44.804,62.961)" fill="#31683d"/>
<use xlink:href="#outline" transform="matrix(-0.021612,-0.061369,0.061369,-0.021612,35.341,72.425)" fill="#43733b"/>
<use xlink:href="#outline" transform="matrix(-0.056264,-0.022049,-0.022049,0.056264,52.507,47.252)" fill="#346a3d"/>
<use xlink:href="#outline" transform="matrix(-0.021612,-0.061369,0.061369,-0.021612,43.044,56.716)" fill="#47753b"/>
<use xlink:href="#outline" transform="matrix(0.006254,-0.058521,-0.058521,-0.006254,67.53,14.834)" fill="#1c5b3d"/>
<use xlink:href="#outline" transform="matrix(0.052097,-0.036073,0.036073,0.052097,56.208,8.377)" fill="#2d663d"/>
<use xlink:href="#outline" transform="matrix(0.05558,0.007811,-0.007811,0.05558,52.245,39.899)" fill="#29633d"/>
<use xlink:href="#outline" transform="matrix(0.045468,-0.039804,-0.039804,-0.045468,55.587,51.871)" fill="#3b6e3c"/>
<use xlink:href="#outline" transform="matrix(0.055989,0.003915,-0.003915,0.055989,53.385,47.248)" fill="#28623d"/>
<use xlink:href="#outline" transform="matrix(0.042581,-0.042879,-0.042879,-0.042581,57.554,58.958)" fill="#396d3c"/>
<use xlink:href="#outline" transform="matrix(0.056126,0,0,0.056126,55.005,55.466)" fill="#27623d"/>
<use xlink:href="#outline" transform="matrix(0.039486,-0.045745,-0.045745,-0.039486,59.981,66.856)" fill="#396d3c"/>
<use xlink:href="#outline" transform="matrix(0.055989,-0.003915,0.003915,0.055989,57.199,64.66)" fill="#26613d"/>
<use xlink:href="#outline" transform="matrix(0.036199,-0.048388,-0.048388,-0.036199,62.957,75.676)" fill="#386c3c"/>
<use xlink:href="#outline" transform="matrix(0.05558,-0.007811,0.007811,0.05558,60.077,74.954)" fill="#25613d"/>
<use xlink:href="#outline" transform="matrix(0.032735,-0.050795,-0.050795,-0.032735,66.589,85.542)" fill="#376c3c"/>
<use xlink:href="#outline" transform="matrix(-0.04825,-0.02088,-0.02088,0.04825,53.698,40.221)" fill="#2e663d"/>
<use xlink:href="#outline" transform="matrix(-0.016927,-0.054015,0.054015,-0.016927,45.184,48.162)" fill="#40713b"/>
<use xlink:href="#outline" transform="matrix(-0.04825,-0.02088,-0.02088,0.04825,46.524,53.645)" fill="#2c653d"/>
<use xlink:href="#outline" transform="matrix(-0.016927,-0.054015,0.054015,-0.016927,38.009,61.587)" fill="#3d6f3c"/>
<use xlink:href="#outline" transform="matrix(-0.04825,-0.02088,-0.02088,0.04825,38.305,72)" fill="#29633d"/>
<use xlink:href="#outline" transform="matrix(-0.016927,-0.054015,0.054015,-0.016927,29.791,79.941)" fill="#3b6e3c"/>
<use xlink:href="#outline" transform="matrix(-0.04825,-0.02088,-0.02088,0.04825,42.541,62.113)" fill="#2a643d"/>
<use xlink:href="#outline" transform="matrix(-0.016927,-0.054015,0.054015,-0.016927,34.026,70.054)" fill="#3c6f3c"/>
<use xlink:href="#outline" transform="matrix(-0.04825,-0.02088,-0.02088,0.04825,50.244,46.404)" fill="#2d663d"/>
<use xlink:href="#outline" transform="matrix(-0.016927,-0.054015,0.054015,-0.016927,41.729,54.345)" fill="#3f703c"/>
<use xlink:href="#outline" transform="matrix(-0.04825,-0.02088,-0.02088,0.04825,56.89,34.95)" fill="#346a3d"/>
<use xlink:href="#outline" transform="matrix(-0.016927,-0.054015,0.054015,-0.016927,48.375,42.891)" fill="#46743b"/>
<use xlink:href="#outline" transform="matrix(0.007215,-0.050692,-0.050692,-0.007215,67.745,12.491)" fill="#1c5b3d"/>
<use xlink:href="#outline" transform="matrix(0.046392,-0.029783,0.029783,0.046392,58.097,6.533)" fill="#2d663d"/>
<use xlink:href="#outline" transform="matrix(0.048562,0.005104,-0.005104,0.048562,54.463,40.244)" fill="#25613d"/>
<use xlink:href="#outline" transform="matrix(0.038325,-0.035989,-0.035989,-0.038325,57.732,50.552)" fill="#366b3c"/>
<use xlink:href="#outline" transform="matrix(0.0488,0.001704,-0.001704,0.0488,55.622,47.438)" fill="#24603d"/>
<use xlink:href="#outline" transform="matrix(0.035721,-0.038575,-0.038575,-0.035721,59.602,57.493)" fill="#366b3c"/>
<use xlink:href="#outline" transform="matrix(0.0488,-0.001704,0.001704,0.0488,57.249,55.499)" fill="#24603d"/>
<use xlink:href="#outline" transform="matrix(0.032943,-0.040973,-0.040973,-0.032943,61.921,65.252)" fill="#356b3d"/>
<use xlink:href="#outline" transform="matrix(0.048562,-0.005104,0.005104,0.048562,59.439,64.537)" fill="#235f3d"/>
<use xlink:href="#outline" transform="matrix(0.030005,-0.043171,-0.043171,-0.030005,64.78,73.94)" fill="#346a3d"/>
<use xlink:href="#outline" transform="matrix(0.048088,-0.008479,0.008479,0.048088,62.304,74.675)" fill="#235f3d"/>
<use xlink:href="#outline" transform="matrix(0.02692,-0.045159,-0.045159,-0.02692,68.288,83.683)" fill="#346a3d"/>
<use xlink:href="#outline" transform="matrix(0.048088,0.008479,-0.008479,0.048088,53.694,33.819)" fill="#28623d"/>
<use xlink:href="#outline" transform="matrix(0.040742,-0.033228,-0.033228,-0.040742,56.236,44.33)" fill="#396d3c"/>
<use xlink:href="#outline" transform="matrix(-0.041318,-0.019619,-0.019619,0.041318,57.883,29.657)" fill="#346a3d"/>
<use xlink:href="#outline" transform="matrix(-0.013078,-0.047478,0.047478,-0.013078,50.238,36.304)" fill="#46743b"/>
<use xlink:href="#outline" transform="matrix(-0.041318,-0.019619,-0.019619,0.041318,51.757,39.415)" fill="#29633d"/>
<use xlink:href="#outline" transform="matrix(-0.013078,-0.047478,0.047478,-0.013078,44.112,46.061)" fill="#3a6e3c"/>
<use xlink:href="#outline" transform="matrix(-0.041318,-0.019619,-0.019619,0.041318,44.582,52.84)" fill="#27623d"/>
<use xlink:href="#outline" transform="matrix(-0.013078,-0.047478,0.047478,-0.013078,36.938,59.486)" fill="#386d3c"/>
<use xlink:href="#outline" transform="matrix(-0.041318,-0.019619,-0.019619,0.041318,36.364,71.194)" fill="#25613d"/>
<use xlink:href="#outline" transform="matrix(-0.013078,-0.047478,0.047478,-0.013078,28.719,77.84)" fill="#376c3c"/>
<use xlink:href="#outline" transform="matrix(-0.041318,-0.019619,-0.019619,0.041318,40.599,61.307)" fill="#26613d"/>
<use xlink:href="#outline" transform="matrix(-0.013078,-0.047478,0.047478,-0.013078,32.955,67.953)" fill="#376c3c"/>
<use xlink:href="#outline" transform="matrix(-0.041318,-0.019619,-0.019619,0.041318,48.302,45.598)" fill="#28623d"/>
<use xlink:href="#outline" transform="matrix(-0.013078,-0.047478,0.047478,-0.013078,40.658,52.244)" fill="#396d3c"/>
<use xlink:href="#outline" transform="matrix(-0.041318,-0.019619,-0.019619,0.041318,54.948,34.144)" fill="#2d653d"/>
<use xlink:href="#outline" transform="matrix(-0.013078,-0.047478,0.047478,-0.013078,47.304,40.79)" fill="#3e703c"/>
<use xlink:href="#outline" transform="matrix(0.007812,-0.043856,-0.043856,-0.007812,68.003,10.46)" fill="#1c5b3d"/>
<use xlink:href="#outline" transform="matrix(0.04124,-0.024487,0.024487,0.04124,59.795,4.986)" fill="#2d663d"/>
<use xlink:href="#outline" transform="matrix(0.042378,0.002963,-0.002963,0.042378,56.401,40.477)" fill="#225f3d"/>
<use xlink:href="#outline" transform="matrix(0.032229,-0.032455,-0.032455,-0.032229,59.556,49.341)" fill="#346a3d"/>
<use xlink:href="#outline" transform="matrix(0.042482,0,0,0.042482,57.572,47.536)" fill="#225f3d"/>
<use xlink:href="#outline" transform="matrix(0.029887,-0.034624,-0.034624,-0.029887,61.338,56.157)" fill="#33693d"/>
<use xlink:href="#outline" transform="matrix(0.042378,-0.002963,0.002963,0.042378,59.201,55.46)" fill="#225e3d"/>
<use xlink:href="#outline" transform="matrix(0.027399,-0.036625,-0.036625,-0.027399,63.56,63.798)" fill="#33693d"/>
<use xlink:href="#outline" transform="matrix(0.042068,-0.005912,0.005912,0.042068,61.384,64.362)" fill="#215e3d"/>
<use xlink:href="#outline" transform="matrix(0.024777,-0.038447,-0.038447,-0.024777,66.313,72.376)" fill="#32693d"/>
<use xlink:href="#outline" transform="matrix(0.041554,-0.008832,0.008832,0.041554,64.231,74.365)" fill="#215e3d"/>
<use xlink:href="#outline" transform="matrix(0.022035,-0.040082,-0.040082,-0.022035,69.708,82.015)" fill="#32693d"/>
<use xlink:href="#outline" transform="matrix(0.042068,0.005912,-0.005912,0.042068,55.612,34.187)" fill="#24603d"/>
<use xlink:href="#outline" transform="matrix(0.034415,-0.030128,-0.030128,-0.034415,58.141,43.249)" fill="#366b3c"/>
<use xlink:href="#outline" transform="matrix(0.041554,0.008832,-0.008832,0.041554,55.139,28.578)" fill="#28623d"/>
<use xlink:href="#outline" transform="matrix(0.036433,-0.027654,-0.027654,-0.036433,57.03,37.794)" fill="#396d3c"/>
<use xlink:href="#outline" transform="matrix(-0.035329,-0.018313,-0.018313,0.035329,56.219,28.898)" fill="#2d653d"/>
<use xlink:href="#outline" transform="matrix(-0.009929,-0.041678,0.041678,-0.009929,49.371,34.444)" fill="#3e703c"/>
<use xlink:href="#outline" transform="matrix(-0.035329,-0.018313,-0.018313,0.035329,58.907,25.086)" fill="#346a3d"/>
<use xlink:href="#outline" transform="matrix(-0.009929,-0.041678,0.041678,-0.009929,52.059,30.633)" fill="#46743b"/>
<use xlink:href="#outline" transform="matrix(-0.035329,-0.018313,-0.018313,0.035329,50.093,38.655)" fill="#25603d"/>
<use xlink:href="#outline" transform="matrix(-0.009929,-0.041678,0.041678,-0.009929,43.245,44.202)" fill="#366b3c"/>
<use xlink:href="#outline" transform="matrix(-0.035329,-0.018313,-0.018313,0.035329,42.919,52.08)" fill="#24603d"/>
<use xlink:href="#outline" transform="matrix(-0.009929,-0.041678,0.041678,-0.009929,36.07,57.626)" fill="#356b3d"/>
<use xlink:href="#outline" transform="matrix(-0.035329,-0.018313,-0.018313,0.035329,34.7,70.434)" fill="#235f3d"/>
<use xlink:href="#outline" transform="matrix(-0.009929,-0.041678,0.041678,-0.009929,27.852,75.981)" fill="#346a3d"/>
<use xlink:href="#outline" transform="matrix(-0.035329,-0.018313,-0.018313,0.035329,38.936,60.548)" fill="#235f3d"/>
<use xlink:href="#outline" transform="matrix(-0.009929,-0.041678,0.041678,-0.009929,32.087,66.094)" fill="#346a3d"/>
<use xlink:href="#outline" transform="matrix(-0.035329,-0.018313,-0.018313,0.035329,46.639,44.839)" fill="#24603d"/>
<use xlink:href="#outline" transform="matrix(-0.009929,-0.041678,0.041678,-0.009929,39.79,50.385)" fill="#356b3c"/>
<use xlink:href="#outline" transform="matrix(-0.035329,-0.018313,-0.018313,0.035329,53.284,33.384)" fill="#28623d"/>
<use xlink:href="#outline" transform="matrix(-0.009929,-0.041678,0.041678,-0.009929,46.436,38.931)" fill="#396d3c"/>
<use xlink:href="#outline" transform="matrix(0.008124,-0.037894,-0.037894,-0.008124,68.289,8.702)" fill="#1c5b3d"/>
<use xlink:href="#outline" transform="matrix(0.036601,-0.020038,0.020038,0.036601,61.319,3.694)" fill="#2d663d"/>
<use xlink:href="#outline" transform="matrix(0.035861,0.008941,-0.008941,0.035861,56.554,24.064)" fill="#28623d"/>
<use xlink:href="#outline" transform="matrix(0.032517,-0.022938,-0.022938,-0.032517,57.918,32.135)" fill="#396d3c"/>
<use xlink:href="#outline" transform="matrix(0.036937,0.00129,-0.00129,0.036937,58.094,40.621)" fill="#215e3d"/>
<use xlink:href="#outline" transform="matrix(0.027037,-0.029197,-0.029197,-0.027037,61.106,48.232)" fill="#32693d"/>
<use xlink:href="#outline" transform="matrix(0.036937,-0.00129,0.00129,0.036937,59.27,47.561)" fill="#205d3d"/>
<use xlink:href="#outline" transform="matrix(0.024935,-0.031012,-0.031012,-0.024935,62.806,54.943)" fill="#31683d"/>
<use xlink:href="#outline" transform="matrix(0.036757,-0.003863,0.003863,0.036757,60.897,55.367)" fill="#205d3d"/>
<use xlink:href="#outline" transform="matrix(0.022711,-0.032676,-0.032676,-0.022711,64.94,62.484)" fill="#31683d"/>
<use xlink:href="#outline" transform="matrix(0.036398,-0.006418,0.006418,0.036398,63.069,64.151)" fill="#205d3d"/>
<use xlink:href="#outline" transform="matrix(0.020376,-0.034181,-0.034181,-0.020376,67.599,70.969)" fill="#31683d"/>
<use xlink:href="#outline" transform="matrix(0.035861,-0.008941,0.008941,0.035861,65.898,74.037)" fill="#1f5d3d"/>
<use xlink:href="#outline" transform="matrix(0.017942,-0.035519,-0.035519,-0.017942,70.892,80.522)" fill="#30683d"/>
<use xlink:href="#outline" transform="matrix(0.036757,0.003863,-0.003863,0.036757,57.29,34.449)" fill="#225e3d"/>
<use xlink:href="#outline" transform="matrix(0.029008,-0.02724,-0.02724,-0.029008,59.765,42.251)" fill="#33693d"/>
<use xlink:href="#outline" transform="matrix(0.036398,0.006418,-0.006418,0.036398,56.795,28.956)" fill="#24603d"/>
<use xlink:href="#outline" transform="matrix(0.030838,-0.02515,-0.02515,-0.030838,58.719,36.912)" fill="#366b3c"/>
<use xlink:href="#outline" transform="matrix(-0.025004,0.025267,0.025267,0.025004,44.758,82.078)" fill="#758a30"/>
<use xlink:href="#outline" transform="matrix(-0.038184,-0.002603,0.002603,-0.038184,47.67,89.392)" fill="#8c9328"/>
<use xlink:href="#outline" transform="matrix(-0.030162,-0.016995,-0.016995,0.030162,54.796,28.187)" fill="#28623d"/>
<use xlink:href="#outline" transform="matrix(-0.007368,-0.036539,0.036539,-0.007368,48.673,32.801)" fill="#396d3c"/>
<use xlink:href="#outline" transform="matrix(-0.030162,-0.016995,-0.016995,0.030162,59.936,21.143)" fill="#346a3d"/>
<use xlink:href="#outline" transform="matrix(-0.007368,-0.036539,0.036539,-0.007368,53.813,25.757)" fill="#46743b"/>
<use xlink:href="#outline" transform="matrix(-0.030162,-0.016995,-0.016995,0.030162,57.484,24.375)" fill="#2d653d"/>
<use xlink:href="#outline" transform="matrix(-0.007368,-0.036539,0.036539,-0.007368,51.361,28.99)" fill="#3e703c"/>
<use xlink:href="#outline" transform="matrix(-0.030162,-0.016995,-0.016995,0.030162,48.67,37.944)" fill="#225f3d"/>
<use xlink:href="#outline" transform="matrix(-0.007368,-0.036539,0.036539,-0.007368,42.547,42.559)" fill="#336a3d"/>
<use xlink:href="#outline" transform="matrix(-0.030162,-0.016995,-0.016995,0.030162,41.495,51.369)" fill="#215e3d"/>
<use xlink:href="#outline" transform="matrix(-0.007368,-0.036539,0.036539,-0.007368,35.372,55.984)" fill="#32693d"/>
<use xlink:href="#outline" transform="matrix(-0.030162,-0.016995,-0.016995,0.030162,33.277,69.723)" fill="#215e3d"/>
<use xlink:href="#outline" transform="matrix(-0.007368,-0.036539,0.036539,-0.007368,27.154,74.338)" fill="#32693d"/>
<use xlink:href="#outline" transform="matrix(-0.030162,-0.016995,-0.016995,0.030162,37.512,59.837)" fill="#215e3d"/>
<use xlink:href="#outline" transform="matrix(-0.007368,-0.036539,0.036539,-0.007368,31.389,64.451)" fill="#32693d"/>
<use xlink:href="#outline" transform="matrix(-0.030162,-0.016995,-0.016995,0.030162,45.215,44.128)" fill="#225e3d"/>
<use xlink:href="#outline" transform="matrix(-0.007368,-0.036539,0.036539,-0.007368,39.092,48.742)" fill="#33693d"/>
<use xlink:href="#outline" transform="matrix(-0.030162,-0.016995,-0.016995,0.030162,51.861,32.673)" fill="#24603d"/>
<use xlink:href="#outline" transform="matrix(-0.007368,-0.036539,0.036539,-0.007368,45.738,37.288)" fill="#356b3c"/>
<use xlink:href="#outline" transform="matrix(0.008214,-0.032701,-0.032701,-0.008214,68.592,7.182)" fill="#1c5b3d"/>
<use xlink:href="#outline" transform="matrix(0.032432,-0.016311,0.016311,0.032432,62.683,2.616)" fill="#2d663d"/>
<use xlink:href="#outline" transform="matrix(0.017152,-0.02821,0.02821,0.017152,43.262,83.813)" fill="#668434"/>
<use xlink:href="#outline" transform="matrix(-0.010926,-0.033826,-0.033826,0.010926,50.507,84.793)" fill="#7c8d2e"/>
<use xlink:href="#outline" transform="matrix(0.017152,0.02821,-0.02821,0.017152,54.304,82.392)" fill="#537b38"/>
<use xlink:href="#outline" transform="matrix(0.03506,0.005867,0.005867,-0.03506,50.099,88.374)" fill="#678534"/>
<use xlink:href="#outline" transform="matrix(-0.006079,-0.089168,-0.089168,0.006079,67.775,27.338)" fill="#17573c"/>
<use xlink:href="#outline" transform="matrix(0.030909,0.008863,-0.008863,0.030909,57.921,20.183)" fill="#28623d"/>
<use xlink:href="#outline" transform="matrix(0.028969,-0.018957,-0.018957,-0.028969,58.863,27.241)" fill="#396d3c"/>
<use xlink:href="#outline" transform="matrix(-0.012284,-0.088527,-0.088527,0.012284,68.311,30.893)" fill="#14553c"/>
<use xlink:href="#outline" transform="matrix(0.031452,0.006685,-0.006685,0.031452,57.982,24.443)" fill="#24603d"/>
<use xlink:href="#outline" transform="matrix(0.027576,-0.020931,-0.020931,-0.027576,59.414,31.419)" fill="#366b3c"/>
<use xlink:href="#outline" transform="matrix(-0.030422,-0.084039,-0.084039,0.030422,71.014,44.857)" fill="#0f513b"/>
<use xlink:href="#outline" transform="matrix(0.032155,0,0,0.032155,59.57,40.695)" fill="#1f5d3d"/>
<use xlink:href="#outline" transform="matrix(0.022621,-0.026207,-0.026207,-0.022621,62.42,47.221)" fill="#30683d"/>
<use xlink:href="#outline" transform="matrix(-0.03621,-0.081712,-0.081712,0.03621,72.454,50.885)" fill="#0f513b"/>
<use xlink:href="#outline" transform="matrix(0.032076,-0.002243,0.002243,0.032076,60.748,47.532)" fill="#1f5d3d"/>
<use xlink:href="#outline" transform="matrix(0.020738,-0.027721,-0.027721,-0.020738,64.046,53.843)" fill="#30683d"/>
<use xlink:href="#outline" transform="matrix(-0.041821,-0.078987,-0.078987,0.041821,74.281,57.763)" fill="#0f513b"/>
<use xlink:href="#outline" transform="matrix(0.031842,-0.004475,0.004475,0.031842,62.369,55.235)" fill="#1f5c3d"/>
<use xlink:href="#outline" transform="matrix(0.018754,-0.0291,-0.0291,-0.018754,66.1,61.3)" fill="#30673d"/>
<use xlink:href="#outline" transform="matrix(-0.047229,-0.075877,-0.075877,0.047229,76.588,65.608)" fill="#0f513b"/>
<use xlink:href="#outline" transform="matrix(0.031452,-0.006685,0.006685,0.031452,64.529,63.916)" fill="#1f5c3d"/>
<use xlink:href="#outline" transform="matrix(0.016678,-0.030338,-0.030338,-0.016678,68.673,69.707)" fill="#2f673d"/>
<use xlink:href="#outline" transform="matrix(-0.052407,-0.072398,-0.072398,0.052407,79.485,74.547)" fill="#0e513b"/>
<use xlink:href="#outline" transform="matrix(0.030909,-0.008863,0.008863,0.030909,67.337,73.701)" fill="#1e5c3d"/>
<use xlink:href="#outline" transform="matrix(0.014521,-0.031427,-0.031427,-0.014521,71.876,79.188)" fill="#2f673d"/>
<use xlink:href="#outline" transform="matrix(-0.024485,-0.085956,-0.085956,0.024485,69.883,39.575)" fill="#10523b"/>
<use xlink:href="#outline" transform="matrix(0.032076,0.002243,-0.002243,0.032076,58.757,34.625)" fill="#205d3d"/>
<use xlink:href="#outline" transform="matrix(0.024395,-0.024565,-0.024565,-0.024395,61.146,41.334)" fill="#31683d"/>
<use xlink:href="#outline" transform="matrix(-0.01843,-0.087455,-0.087455,0.01843,69,34.948)" fill="#12533b"/>
<use xlink:href="#outline" transform="matrix(0.031842,0.004475,-0.004475,0.031842,58.246,29.234)" fill="#225e3d"/>
<use xlink:href="#outline" transform="matrix(0.026049,-0.022804,-0.022804,-0.026049,60.161,36.093)" fill="#33693d"/>
<use xlink:href="#outline" transform="matrix(-0.034139,-0.078891,0.078891,-0.034139,36.403,90.614)" fill="#4c773a"/>
<use xlink:href="#outline" transform="matrix(-0.022507,0.02121,0.02121,0.022507,41.668,80.152)" fill="#608135"/>
<use xlink:href="#outline" transform="matrix(-0.033121,-0.003423,0.003423,-0.033121,43.978,86.6)" fill="#758a30"/>
<use xlink:href="#outline" transform="matrix(-0.034139,-0.078891,0.078891,-0.034139,40.639,80.728)" fill="#507939"/>
<use xlink:href="#outline" transform="matrix(-0.022507,0.02121,0.02121,0.022507,45.904,70.266)" fill="#648335"/>
<use xlink:href="#outline" transform="matrix(-0.033121,-0.003423,0.003423,-0.033121,48.213,76.714)" fill="#7a8c2e"/>
<use xlink:href="#outline" transform="matrix(-0.034139,-0.078891,0.078891,-0.034139,38.509,93.565)" fill="#44733b"/>
<use xlink:href="#outline" transform="matrix(-0.022507,0.02121,0.02121,0.022507,43.774,83.103)" fill="#577d37"/>
<use xlink:href="#outline" transform="matrix(-0.033121,-0.003423,0.003423,-0.033121,46.083,89.551)" fill="#6c8732"/>
<use xlink:href="#outline" transform="matrix(0.085181,0.002975,-0.002975,0.085181,48.152,75.116)" fill="#33693d"/>
<use xlink:href="#outline" transform="matrix(-0.009425,-0.02918,-0.02918,0.009425,55.283,84.282)" fill="#45743b"/>
<use xlink:href="#outline" transform="matrix(0.017152,-0.02821,0.02821,0.017152,48.525,83.608)" fill="#597e37"/>
<use xlink:href="#outline" transform="matrix(0.065337,-0.052344,0.052344,0.065337,49.77,15.488)" fill="#235f3d"/>
<use xlink:href="#outline" transform="matrix(-0.025709,-0.015693,-0.015693,0.025709,60.951,17.745)" fill="#346a3d"/>
<use xlink:href="#outline" transform="matrix(-0.005296,-0.031994,0.031994,-0.005296,55.487,21.572)" fill="#46743b"/>
<use xlink:href="#outline" transform="matrix(0.065337,-0.052344,0.052344,0.065337,42.399,25.268)" fill="#14553c"/>
<use xlink:href="#outline" transform="matrix(-0.025709,-0.015693,-0.015693,0.025709,53.58,27.525)" fill="#24603d"/>
<use xlink:href="#outline" transform="matrix(-0.005296,-0.031994,0.031994,-0.005296,48.116,31.352)" fill="#356b3c"/>
<use xlink:href="#outline" transform="matrix(0.065337,-0.052344,0.052344,0.065337,47.539,18.224)" fill="#1c5a3d"/>
<use xlink:href="#outline" transform="matrix(-0.025709,-0.015693,-0.015693,0.025709,58.72,20.481)" fill="#2d653d"/>
<use xlink:href="#outline" transform="matrix(-0.005296,-0.031994,0.031994,-0.005296,53.256,24.308)" fill="#3e703c"/>
<use xlink:href="#outline" transform="matrix(0.065337,-0.052344,0.052344,0.065337,45.086,21.456)" fill="#17573c"/>
<use xlink:href="#outline" transform="matrix(-0.025709,-0.015693,-0.015693,0.025709,56.267,23.714)" fill="#28623d"/>
<use xlink:href="#outline" transform="matrix(-0.005296,-0.031994,0.031994,-0.005296,50.804,27.54)" fill="#396d3c"/>
<use xlink:href="#outline" transform="matrix(0.065337,-0.052344,0.052344,0.065337,36.273,35.025)" fill="#10523b"/>
<use xlink:href="#outline" transform="matrix(-0.025709,-0.015693,-0.015693,0.025709,47.454,37.283)" fill="#205e3d"/>
<use xlink:href="#outline" transform="matrix(-0.005296,-0.031994,0.031994,-0.005296,41.99,41.109)" fill="#31683d"/>
<use xlink:href="#outline" transform="matrix(0.065337,-0.052344,0.052344,0.065337,29.098,48.45)" fill="#10523b"/>
<use xlink:href="#outline" transform="matrix(-0.025709,-0.015693,-0.015693,0.025709,40.279,50.708)" fill="#205d3d"/>
<use xlink:href="#outline" transform="matrix(-0.005296,-0.031994,0.031994,-0.005296,34.815,54.534)" fill="#31683d"/>
<use xlink:href="#outline" transform="matrix(0.065337,-0.052344,0.052344,0.065337,20.88,66.804)" fill="#0f523b"/>
<use xlink:href="#outline" transform="matrix(-0.025709,-0.015693,-0.015693,0.025709,32.061,69.062)" fill="#1f5d3d"/>
<use xlink:href="#outline" transform="matrix(-0.005296,-0.031994,0.031994,-0.005296,26.597,72.888)" fill="#30683d"/>
<use xlink:href="#outline" transform="matrix(0.065337,-0.052344,0.052344,0.065337,25.115,56.918)" fill="#10523b"/>
<use xlink:href="#outline" transform="matrix(-0.025709,-0.015693,-0.015693,0.025709,36.296,59.175)" fill="#205d3d"/>
<use xlink:href="#outline" transform="matrix(-0.005296,-0.031994,0.031994,-0.005296,30.832,63.002)" fill="#30683d"/>
<use xlink:href="#outline" transform="matrix(0.065337,-0.052344,0.052344,0.065337,32.818,41.209)" fill="#10523b"/>
<use xlink:href="#outline" transform="matrix(-0.025709,-0.015693,-0.015693,0.025709,43.999,43.466)" fill="#205d3d"/>
<use xlink:href="#outline" transform="matrix(-0.005296,-0.031994,0.031994,-0.005296,38.535,47.292)" fill="#31683d"/>
<use xlink:href="#outline" transform="matrix(0.065337,-0.052344,0.052344,0.065337,39.464,29.754)" fill="#12533b"/>
<use xlink:href="#outline" transform="matrix(-0.025709,-0.015693,-0.015693,0.025709,50.645,32.012)" fill="#225e3d"/>
<use xlink:href="#outline" transform="matrix(-0.005296,-0.031994,0.031994,-0.005296,45.181,35.838)" fill="#33693d"/>
<use xlink:href="#outline" transform="matrix(0.065964,0.047925,-0.047925,0.065964,68.148,-5.214)" fill="#0c4f3b"/>
<use xlink:href="#outline" transform="matrix(0.008135,-0.028184,-0.028184,-0.008135,68.9,5.869)" fill="#1c5b3d"/>
<use xlink:href="#outline" transform="matrix(0.028694,-0.013198,0.013198,0.028694,63.902,1.72)" fill="#2d663d"/>
<use xlink:href="#outline" transform="matrix(0.047825,-0.063929,-0.063929,-0.047825,60.016,91.903)" fill="#376c3c"/>
<use xlink:href="#outline" transform="matrix(0.01577,0.024007,-0.024007,0.01577,57.51,81.317)" fill="#49763a"/>
<use xlink:href="#outline" transform="matrix(0.030661,0.004037,0.004037,-0.030661,54.036,86.646)" fill="#5d8036"/>
<use xlink:href="#outline" transform="matrix(0.052168,-0.060437,-0.060437,-0.052168,55.955,81.563)" fill="#386d3c"/>
<use xlink:href="#outline" transform="matrix(0.014057,0.025049,-0.025049,0.014057,54.194,70.829)" fill="#4b773a"/>
<use xlink:href="#outline" transform="matrix(0.030305,0.006166,0.006166,-0.030305,50.357,75.902)" fill="#5f8136"/>
<use xlink:href="#outline" transform="matrix(-0.077665,-0.018502,-0.018502,0.077665,49.034,75.113)" fill="#3f703c"/>
<use xlink:href="#outline" transform="matrix(0.01577,-0.024007,0.024007,0.01577,40.314,81.616)" fill="#527a39"/>
<use xlink:href="#outline" transform="matrix(-0.008472,-0.029743,-0.029743,0.008472,46.585,82.688)" fill="#668434"/>
<use xlink:href="#outline" transform="matrix(-0.078767,-0.01304,-0.01304,0.078767,52.209,75.6)" fill="#3b6e3c"/>
<use xlink:href="#outline" transform="matrix(0.014057,-0.025049,0.025049,0.014057,43.964,82.696)" fill="#4e7839"/>
<use xlink:href="#outline" transform="matrix(-0.010527,-0.029079,-0.029079,0.010527,50.294,83.328)" fill="#628235"/>
<use xlink:href="#outline" transform="matrix(0.047825,-0.063929,-0.063929,-0.047825,57.478,94.116)" fill="#2f673d"/>
<use xlink:href="#outline" transform="matrix(0.01577,0.024007,-0.024007,0.01577,54.973,83.53)" fill="#41723b"/>
<use xlink:href="#outline" transform="matrix(0.030661,0.004037,0.004037,-0.030661,51.499,88.859)" fill="#557c38"/>
<use xlink:href="#outline" transform="matrix(-0.077665,-0.018502,-0.018502,0.077665,53.27,65.226)" fill="#42723b"/>
<use xlink:href="#outline" transform="matrix(0.01577,-0.024007,0.024007,0.01577,44.55,71.729)" fill="#567c38"/>
<use xlink:href="#outline" transform="matrix(-0.008472,-0.029743,-0.029743,0.008472,50.82,72.801)" fill="#6a8633"/>
</g></g>
</svg>
