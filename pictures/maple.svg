<svg xmlns="http://www.w3.org/2000/svg" xmlns:xlink="http://www.w3.org/1999/xlink"
  width="1400" height="900" viewBox="0 0 1400 900" stroke-linejoin="round">
<title>A collage, and the ornament that grows from it</title>
<defs><path id="outline" d="M50,100 49,100 49.25,76 29,81.5 31.5,73 7,56 14,52.5 4,33 22,37 24.5,29 38,43 33,15 42,19 50,0 58,19 67,15 62,43 75.5,29 78,37 96,33 86,52.5 93,56 68.5,73 71,81.5 50.75,76 51,100Z"/></defs>
<rect width="1400" height="900" fill="#fbf7ec"/>
<g id="collage" transform="matrix(4.2,0,0,4.2,80,240)"
  font-family="Georgia, serif" font-size="3" text-anchor="middle" fill="#264032">
<g stroke="#264032" stroke-width="0.3">
<use xlink:href="#outline" transform="matrix(1,0,0,1,0,0)" fill="#f2efdc"/>
<g fill-opacity="0.65">
<use xlink:href="#outline" transform="matrix(0.419,0,0,0.419,29.05,2.9)" fill="#064b39"/>
<use xlink:href="#outline" transform="matrix(0.355,0,0,0.355,32.25,29.2)" fill="#2e673d"/>
<use xlink:href="#outline" transform="matrix(0.180521,0.355827,-0.355827,0.180521,85.357,20.756)" fill="#5e8036"/>
<use xlink:href="#outline" transform="matrix(-0.180521,0.355827,0.355827,0.180521,14.643,20.756)" fill="#5e8036"/>
<use xlink:href="#outline" transform="matrix(0.055872,0.373848,-0.373848,0.055872,78.591,44.82)" fill="#959624"/>
<use xlink:href="#outline" transform="matrix(-0.055872,0.373848,0.373848,0.055872,21.409,44.82)" fill="#959624"/>
</g></g>
<path d='M0 0V100M0 0H100M10 0V100M0 10H100M20 0V100M0 20H100M30 0V100M0 30H100M40 0V100M0 40H100M50 0V100M0 50H100M60 0V100M0 60H100M70 0V100M0 70H100M80 0V100M0 80H100M90 0V100M0 90H100M100 0V100M0 100H100' stroke='#264032' stroke-width='0.1' stroke-opacity='0.4'/><text x='0' y='-2.5'>0</text><text x='-4.5' y='1'>0</text><text x='10' y='-2.5'>10</text><text x='-4.5' y='11'>10</text><text x='20' y='-2.5'>20</text><text x='-4.5' y='21'>20</text><text x='30' y='-2.5'>30</text><text x='-4.5' y='31'>30</text><text x='40' y='-2.5'>40</text><text x='-4.5' y='41'>40</text><text x='50' y='-2.5'>50</text><text x='-4.5' y='51'>50</text><text x='60' y='-2.5'>60</text><text x='-4.5' y='61'>60</text><text x='70' y='-2.5'>70</text><text x='-4.5' y='71'>70</text><text x='80' y='-2.5'>80</text><text x='-4.5' y='81'>80</text><text x='90' y='-2.5'>90</text><text x='-4.5' y='91'>90</text><text x='100' y='-2.5'>100</text><text x='-4.5' y='101'>100</text>
<g transform="translate(50,44.8)"><circle r="2.2"/>
<text y="1" fill="#fbf7ec">1</text></g>
<g transform="translate(50,64.7)"><circle r="2.2"/>
<text y="1" fill="#fbf7ec">2</text></g>
<g transform="translate(58.8,56.6)"><circle r="2.2"/>
<text y="1" fill="#fbf7ec">3</text></g>
<g transform="translate(41.2,56.6)"><circle r="2.2"/>
<text y="1" fill="#fbf7ec">4</text></g>
<g transform="translate(44,69.1)"><circle r="2.2"/>
<text y="1" fill="#fbf7ec">5</text></g>
<g transform="translate(56,69.1)"><circle r="2.2"/>
<text y="1" fill="#fbf7ec">6</text></g>
</g>
<g id="ornament" transform="matrix(8,0,0,8,560,50)">
<g id="washes" stroke="#8c9660" stroke-width="0.2">
<use xlink:href="#outline" transform="matrix(1,0,0,1,0,0)" fill="#f2efdc"/>
<use xlink:href="#outline" transform="matrix(0.419,0,0,0.419,29.05,2.9)" fill="#dbe1c1"/>
<use xlink:href="#outline" transform="matrix(0.355,0,0,0.355,32.25,29.2)" fill="#d9e0be"/>
<use xlink:href="#outline" transform="matrix(0.180521,0.355827,-0.355827,0.180521,85.357,20.756)" fill="#dae1c0"/>
<use xlink:href="#outline" transform="matrix(-0.180521,0.355827,0.355827,0.180521,14.643,20.756)" fill="#dae1c0"/>
<use xlink:href="#outline" transform="matrix(0.055872,0.373848,-0.373848,0.055872,78.591,44.82)" fill="#d9e0bf"/>
<use xlink:href="#outline" transform="matrix(-0.055872,0.373848,0.373848,0.055872,21.409,44.82)" fill="#d9e0bf"/>
<use xlink:href="#outline" transform="matrix(0.175561,0,0,0.175561,41.222,4.115)" fill="#d2dcb5"/>
<use xlink:href="#outline" transform="matrix(0.148745,0,0,0.148745,42.563,15.135)" fill="#d1dbb4"/>
<use xlink:href="#outline" transform="matrix(0.075638,0.149092,-0.149092,0.075638,64.814,11.597)" fill="#d1dbb5"/>
<use xlink:href="#outline" transform="matrix(-0.075638,0.149092,0.149092,0.075638,35.186,11.597)" fill="#d1dbb5"/>
<use xlink:href="#outline" transform="matrix(0.02341,0.156642,-0.156642,0.02341,61.98,21.68)" fill="#d1dbb4"/>
<use xlink:href="#outline" transform="matrix(-0.02341,0.156642,0.156642,0.02341,38.02,21.68)" fill="#d1dbb4"/>
<use xlink:href="#outline" transform="matrix(-0.075638,0.149092,0.149092,0.075638,10.431,31.617)" fill="#d1dbb5"/>
<use xlink:href="#outline" transform="matrix(-0.064085,0.126319,0.126319,0.064085,19.212,37.503)" fill="#d0dbb4"/>
<use xlink:href="#outline" transform="matrix(0.094025,0.128469,0.128469,-0.094025,6.62,54.876)" fill="#d1dbb5"/>
<use xlink:href="#outline" transform="matrix(0.159201,0,0,0.159201,19.386,29.714)" fill="#d1dbb5"/>
<use xlink:href="#outline" transform="matrix(0.122939,0.087368,0.087368,-0.122939,16.404,56.812)" fill="#d1dbb4"/>
<use xlink:href="#outline" transform="matrix(0.143111,0.047607,-0.047607,0.143111,26.727,36.465)" fill="#d1dbb4"/>
<use xlink:href="#outline" transform="matrix(0.075638,0.149092,-0.149092,0.075638,89.569,31.617)" fill="#d1dbb5"/>
<use xlink:href="#outline" transform="matrix(0.064085,0.126319,-0.126319,0.064085,80.788,37.503)" fill="#d0dbb4"/>
<use xlink:href="#outline" transform="matrix(-0.094025,0.128469,-0.128469,-0.094025,93.38,54.876)" fill="#d1dbb5"/>
<use xlink:href="#outline" transform="matrix(-0.159201,0,0,0.159201,80.614,29.714)" fill="#d1dbb5"/>
<use xlink:href="#outline" transform="matrix(-0.122939,0.087368,-0.087368,-0.122939,83.596,56.812)" fill="#d1dbb4"/>
<use xlink:href="#outline" transform="matrix(-0.143111,0.047607,0.047607,0.143111,73.273,36.465)" fill="#d1dbb4"/>
<use xlink:href="#outline" transform="matrix(0.02341,0.156642,-0.156642,0.02341,79.13,55.843)" fill="#d1dbb4"/>
<use xlink:href="#outline" transform="matrix(0.019835,0.132716,-0.132716,0.019835,69.477,58.508)" fill="#d0dbb3"/>
<use xlink:href="#outline" transform="matrix(-0.122939,0.087368,-0.087368,-0.122939,75.6,77.891)" fill="#d1dbb4"/>
<use xlink:href="#outline" transform="matrix(-0.143111,-0.047607,-0.047607,0.143111,71.65,51.454)" fill="#d1dbb4"/>
<use xlink:href="#outline" transform="matrix(-0.136641,0.041775,-0.041775,-0.136641,66.226,76.706)" fill="#d0dbb4"/>
<use xlink:href="#outline" transform="matrix(-0.142884,0,0,0.142884,63.031,55.328)" fill="#d0dbb4"/>
<use xlink:href="#outline" transform="matrix(-0.02341,0.156642,0.156642,0.02341,20.87,55.843)" fill="#d1dbb4"/>
<use xlink:href="#outline" transform="matrix(-0.019835,0.132716,0.132716,0.019835,30.523,58.508)" fill="#d0dbb3"/>
<use xlink:href="#outline" transform="matrix(0.122939,0.087368,0.087368,-0.122939,24.4,77.891)" fill="#d1dbb4"/>
<use xlink:href="#outline" transform="matrix(0.143111,-0.047607,0.047607,0.143111,28.35,51.454)" fill="#d1dbb4"/>
<use xlink:href="#outline" transform="matrix(0.136641,0.041775,0.041775,-0.136641,33.774,76.706)" fill="#d0dbb4"/>
<use xlink:href="#outline" transform="matrix(0.142884,0,0,0.142884,36.969,55.328)" fill="#d0dbb4"/>
<use xlink:href="#outline" transform="matrix(0.148745,0,0,0.148745,42.563,30.23)" fill="#d1dbb4"/>
<use xlink:href="#outline" transform="matrix(0.126025,0,0,0.126025,43.699,39.566)" fill="#d0dab3"/>
<use xlink:href="#outline" transform="matrix(0.064085,0.126319,-0.126319,0.064085,62.552,36.569)" fill="#d0dbb4"/>
<use xlink:href="#outline" transform="matrix(-0.064085,0.126319,0.126319,0.064085,37.448,36.569)" fill="#d0dbb4"/>
<use xlink:href="#outline" transform="matrix(0.019835,0.132716,-0.132716,0.019835,60.15,45.111)" fill="#d0dbb3"/>
<use xlink:href="#outline" transform="matrix(-0.019835,0.132716,0.132716,0.019835,39.85,45.111)" fill="#d0dbb3"/>
<use xlink:href="#outline" transform="matrix(0.07356,0,0,0.07356,46.322,4.624)" fill="#ced9b0"/>
<use xlink:href="#outline" transform="matrix(0.031693,0.062469,-0.062469,0.031693,56.207,7.759)" fill="#ced9b0"/>
<use xlink:href="#outline" transform="matrix(-0.031693,0.062469,0.062469,0.031693,43.793,7.759)" fill="#ced9b0"/>
<use xlink:href="#outline" transform="matrix(0.031693,0.062469,-0.062469,0.031693,66.579,16.147)" fill="#ced9b0"/>
<use xlink:href="#outline" transform="matrix(-0.039396,0.053828,-0.053828,-0.039396,68.176,25.893)" fill="#cdd9b0"/>
<use xlink:href="#outline" transform="matrix(-0.066705,0,0,0.066705,62.827,15.35)" fill="#cdd9b0"/>
<use xlink:href="#outline" transform="matrix(0.031693,0.062469,-0.062469,0.031693,91.334,36.167)" fill="#ced9b0"/>
<use xlink:href="#outline" transform="matrix(-0.039396,0.053828,-0.053828,-0.039396,92.931,45.913)" fill="#cdd9b0"/>
<use xlink:href="#outline" transform="matrix(-0.066705,0,0,0.066705,87.582,35.37)" fill="#cdd9b0"/>
<use xlink:href="#outline" transform="matrix(-0.031693,0.062469,0.062469,0.031693,33.421,16.147)" fill="#ced9b0"/>
<use xlink:href="#outline" transform="matrix(0.039396,0.053828,0.053828,-0.039396,31.824,25.893)" fill="#cdd9b0"/>
<use xlink:href="#outline" transform="matrix(0.066705,0,0,0.066705,37.173,15.35)" fill="#cdd9b0"/>
<use xlink:href="#outline" transform="matrix(-0.031693,0.062469,0.062469,0.031693,8.666,36.167)" fill="#ced9b0"/>
<use xlink:href="#outline" transform="matrix(0.039396,0.053828,0.053828,-0.039396,7.069,45.913)" fill="#cdd9b0"/>
<use xlink:href="#outline" transform="matrix(0.066705,0,0,0.066705,12.418,35.37)" fill="#cdd9b0"/>
<use xlink:href="#outline" transform="matrix(-0.039396,0.053828,-0.053828,-0.039396,90.276,58.335)" fill="#cdd9b0"/>
<use xlink:href="#outline" transform="matrix(-0.066705,0,0,0.066705,75.99,30.176)" fill="#cdd9b0"/>
<use xlink:href="#outline" transform="matrix(0.039396,0.053828,0.053828,-0.039396,9.724,58.335)" fill="#cdd9b0"/>
<use xlink:href="#outline" transform="matrix(0.066705,0,0,0.066705,24.01,30.176)" fill="#cdd9b0"/>
</g>
<g id="leaves" stroke="#fbf7ec" stroke-width="4" paint-order="stroke">
<use xlink:href="#outline" transform="matrix(0.062324,0,0,0.062324,46.884,9.241)" fill="#12533b"/>
<use xlink:href="#outline" transform="matrix(0.009809,0.065633,-0.065633,0.009809,55.019,11.984)" fill="#2a643d"/>
<use xlink:href="#outline" transform="matrix(-0.009809,0.065633,0.065633,0.009809,44.981,11.984)" fill="#2a643d"/>
<use xlink:href="#outline" transform="matrix(0.026852,0.052928,-0.052928,0.026852,62.9,18.614)" fill="#235f3d"/>
<use xlink:href="#outline" transform="matrix(-0.051512,0.036607,-0.036607,-0.051512,64.077,26.704)" fill="#3d6f3c"/>
<use xlink:href="#outline" transform="matrix(-0.059964,0.019947,0.019947,0.059964,59.751,18.179)" fill="#3d6f3c"/>
<use xlink:href="#outline" transform="matrix(0.026852,0.052928,-0.052928,0.026852,87.655,38.634)" fill="#3b6e3c"/>
<use xlink:href="#outline" transform="matrix(-0.051512,0.036607,-0.036607,-0.051512,88.831,46.724)" fill="#587d37"/>
<use xlink:href="#outline" transform="matrix(-0.059964,0.019947,0.019947,0.059964,84.506,38.199)" fill="#587d37"/>
<use xlink:href="#outline" transform="matrix(-0.026852,0.052928,0.052928,0.026852,37.1,18.614)" fill="#235f3d"/>
<use xlink:href="#outline" transform="matrix(0.051512,0.036607,0.036607,-0.051512,35.923,26.704)" fill="#3d6f3c"/>
<use xlink:href="#outline" transform="matrix(0.059964,0.019947,-0.019947,0.059964,40.249,18.179)" fill="#3d6f3c"/>
<use xlink:href="#outline" transform="matrix(-0.026852,0.052928,0.052928,0.026852,12.345,38.634)" fill="#3b6e3c"/>
<use xlink:href="#outline" transform="matrix(0.051512,0.036607,0.036607,-0.051512,11.169,46.724)" fill="#587d37"/>
<use xlink:href="#outline" transform="matrix(0.059964,0.019947,-0.019947,0.059964,15.494,38.199)" fill="#587d37"/>
<use xlink:href="#outline" transform="matrix(-0.033379,0.045606,-0.045606,-0.033379,86.596,56.273)" fill="#4f7939"/>
<use xlink:href="#outline" transform="matrix(-0.062686,-0.010265,0.010265,-0.062686,82.687,63.89)" fill="#5e8036"/>
<use xlink:href="#outline" transform="matrix(-0.028739,-0.056648,-0.056648,0.028739,89.336,54.805)" fill="#5e8036"/>
<use xlink:href="#outline" transform="matrix(-0.053281,-0.027973,0.027973,-0.053281,80.232,60.758)" fill="#6e8732"/>
<use xlink:href="#outline" transform="matrix(-0.042774,-0.042329,-0.042329,0.042774,85.609,53.412)" fill="#6e8732"/>
<use xlink:href="#outline" transform="matrix(-0.056516,0,0,0.056516,75.48,34.363)" fill="#4f7939"/>
<use xlink:href="#outline" transform="matrix(-0.028739,0.056648,0.056648,0.028739,67.025,33.018)" fill="#5e8036"/>
<use xlink:href="#outline" transform="matrix(0.028739,0.056648,-0.056648,0.028739,78.283,33.018)" fill="#5e8036"/>
<use xlink:href="#outline" transform="matrix(-0.008895,0.059517,0.059517,0.008895,68.103,36.849)" fill="#6e8732"/>
<use xlink:href="#outline" transform="matrix(0.008895,0.059517,-0.059517,0.008895,77.206,36.849)" fill="#6e8732"/>
<use xlink:href="#outline" transform="matrix(0.033379,0.045606,0.045606,-0.033379,13.404,56.273)" fill="#4f7939"/>
<use xlink:href="#outline" transform="matrix(0.062686,-0.010265,-0.010265,-0.062686,17.313,63.89)" fill="#5e8036"/>
<use xlink:href="#outline" transform="matrix(0.028739,-0.056648,0.056648,0.028739,10.664,54.805)" fill="#5e8036"/>
<use xlink:href="#outline" transform="matrix(0.053281,-0.027973,-0.027973,-0.053281,19.768,60.758)" fill="#6e8732"/>
<use xlink:href="#outline" transform="matrix(0.042774,-0.042329,0.042329,0.042774,14.391,53.412)" fill="#6e8732"/>
<use xlink:href="#outline" transform="matrix(0.056516,0,0,0.056516,24.52,34.363)" fill="#4f7939"/>
<use xlink:href="#outline" transform="matrix(0.028739,0.056648,-0.056648,0.028739,32.975,33.018)" fill="#5e8036"/>
<use xlink:href="#outline" transform="matrix(-0.028739,0.056648,0.056648,0.028739,21.717,33.018)" fill="#5e8036"/>
<use xlink:href="#outline" transform="matrix(0.008895,0.059517,-0.059517,0.008895,31.897,36.849)" fill="#6e8732"/>
<use xlink:href="#outline" transform="matrix(-0.008895,0.059517,0.059517,0.008895,22.794,36.849)" fill="#6e8732"/>
<use xlink:href="#outline" transform="matrix(0.009809,0.065633,-0.065633,0.009809,62.206,26.298)" fill="#1f5c3d"/>
<use xlink:href="#outline" transform="matrix(0.008311,0.055608,-0.055608,0.008311,58.161,27.415)" fill="#2b653d"/>
<use xlink:href="#outline" transform="matrix(-0.051512,0.036607,-0.036607,-0.051512,60.727,35.536)" fill="#396d3c"/>
<use xlink:href="#outline" transform="matrix(-0.059964,-0.019947,-0.019947,0.059964,59.071,24.459)" fill="#396d3c"/>
<use xlink:href="#outline" transform="matrix(-0.057252,0.017504,-0.017504,-0.057252,56.799,35.04)" fill="#47753b"/>
<use xlink:href="#outline" transform="matrix(-0.059868,0,0,0.059868,55.46,26.083)" fill="#47753b"/>
<use xlink:href="#outline" transform="matrix(0.009809,0.065633,-0.065633,0.009809,79.356,60.461)" fill="#44733b"/>
<use xlink:href="#outline" transform="matrix(0.008311,0.055608,-0.055608,0.008311,75.311,61.578)" fill="#527b39"/>
<use xlink:href="#outline" transform="matrix(-0.051512,0.036607,-0.036607,-0.051512,77.877,69.699)" fill="#628235"/>
<use xlink:href="#outline" transform="matrix(-0.059964,-0.019947,-0.019947,0.059964,76.222,58.622)" fill="#628235"/>
<use xlink:href="#outline" transform="matrix(-0.057252,0.017504,-0.017504,-0.057252,73.949,69.203)" fill="#728931"/>
<use xlink:href="#outline" transform="matrix(-0.059868,0,0,0.059868,72.611,60.246)" fill="#728931"/>
<use xlink:href="#outline" transform="matrix(-0.009809,0.065633,0.065633,0.009809,37.794,26.298)" fill="#1f5c3d"/>
<use xlink:href="#outline" transform="matrix(-0.008311,0.055608,0.055608,0.008311,41.839,27.415)" fill="#2b653d"/>
<use xlink:href="#outline" transform="matrix(0.051512,0.036607,0.036607,-0.051512,39.273,35.536)" fill="#396d3c"/>
<use xlink:href="#outline" transform="matrix(0.059964,-0.019947,0.019947,0.059964,40.929,24.459)" fill="#396d3c"/>
<use xlink:href="#outline" transform="matrix(0.057252,0.017504,0.017504,-0.057252,43.201,35.04)" fill="#47753b"/>
<use xlink:href="#outline" transform="matrix(0.059868,0,0,0.059868,44.54,26.083)" fill="#47753b"/>
<use xlink:href="#outline" transform="matrix(-0.009809,0.065633,0.065633,0.009809,20.644,60.461)" fill="#44733b"/>
<use xlink:href="#outline" transform="matrix(-0.008311,0.055608,0.055608,0.008311,24.689,61.578)" fill="#527b39"/>
<use xlink:href="#outline" transform="matrix(0.051512,0.036607,0.036607,-0.051512,22.123,69.699)" fill="#628235"/>
<use xlink:href="#outline" transform="matrix(0.059964,-0.019947,0.019947,0.059964,23.778,58.622)" fill="#628235"/>
<use xlink:href="#outline" transform="matrix(0.057252,0.017504,0.017504,-0.057252,26.051,69.203)" fill="#728931"/>
<use xlink:href="#outline" transform="matrix(0.059868,0,0,0.059868,27.389,60.246)" fill="#728931"/>
<use xlink:href="#outline" transform="matrix(-0.059964,0.019947,0.019947,0.059964,69.254,38.263)" fill="#4a773a"/>
<use xlink:href="#outline" transform="matrix(-0.050805,0.0169,0.0169,0.050805,70.048,42.18)" fill="#597e37"/>
<use xlink:href="#outline" transform="matrix(-0.008895,0.059517,0.059517,0.008895,62.046,43.499)" fill="#698533"/>
<use xlink:href="#outline" transform="matrix(0.042774,0.042329,-0.042329,0.042774,72.166,40.133)" fill="#698533"/>
<use xlink:href="#outline" transform="matrix(0.009802,0.056162,0.056162,-0.009802,64.16,46.621)" fill="#798c2e"/>
<use xlink:href="#outline" transform="matrix(0.025794,0.050842,-0.050842,0.025794,72.343,43.899)" fill="#798c2e"/>
<use xlink:href="#outline" transform="matrix(-0.051512,0.036607,-0.036607,-0.051512,79.771,58.994)" fill="#4a773a"/>
<use xlink:href="#outline" transform="matrix(-0.043643,0.031016,-0.031016,-0.043643,77.08,56.04)" fill="#597e37"/>
<use xlink:href="#outline" transform="matrix(-0.053281,-0.027973,0.027973,-0.053281,71.289,61.718)" fill="#698533"/>
<use xlink:href="#outline" transform="matrix(-0.008895,-0.059517,-0.059517,0.008895,79.982,55.54)" fill="#698533"/>
<use xlink:href="#outline" transform="matrix(-0.039531,-0.041079,0.041079,-0.039531,70.018,58.169)" fill="#798c2e"/>
<use xlink:href="#outline" transform="matrix(-0.025794,-0.050842,-0.050842,0.025794,77.048,53.173)" fill="#798c2e"/>
<use xlink:href="#outline" transform="matrix(0.059964,0.019947,-0.019947,0.059964,30.746,38.263)" fill="#4a773a"/>
<use xlink:href="#outline" transform="matrix(0.050805,0.0169,-0.0169,0.050805,29.952,42.18)" fill="#597e37"/>
<use xlink:href="#outline" transform="matrix(0.008895,0.059517,-0.059517,0.008895,37.954,43.499)" fill="#698533"/>
<use xlink:href="#outline" transform="matrix(-0.042774,0.042329,0.042329,0.042774,27.834,40.133)" fill="#698533"/>
<use xlink:href="#outline" transform="matrix(-0.009802,0.056162,-0.056162,-0.009802,35.84,46.621)" fill="#798c2e"/>
<use xlink:href="#outline" transform="matrix(-0.025794,0.050842,0.050842,0.025794,27.657,43.899)" fill="#798c2e"/>
<use xlink:href="#outline" transform="matrix(-0.051512,0.036607,-0.036607,-0.051512,71.776,80.072)" fill="#587e37"/>
<use xlink:href="#outline" transform="matrix(-0.043643,0.031016,-0.031016,-0.043643,69.085,77.118)" fill="#688533"/>
<use xlink:href="#outline" transform="matrix(-0.053281,-0.027973,0.027973,-0.053281,63.293,82.796)" fill="#788c2f"/>
<use xlink:href="#outline" transform="matrix(-0.008895,-0.059517,-0.059517,0.008895,71.987,76.618)" fill="#788c2f"/>
<use xlink:href="#outline" transform="matrix(-0.039531,-0.041079,0.041079,-0.039531,62.023,79.247)" fill="#899229"/>
<use xlink:href="#outline" transform="matrix(-0.025794,-0.050842,-0.050842,0.025794,69.053,74.251)" fill="#899229"/>
<use xlink:href="#outline" transform="matrix(-0.059964,-0.019947,-0.019947,0.059964,67.354,50.487)" fill="#587e37"/>
<use xlink:href="#outline" transform="matrix(-0.050805,-0.0169,-0.0169,0.050805,65.644,54.098)" fill="#688533"/>
<use xlink:href="#outline" transform="matrix(-0.042774,0.042329,0.042329,0.042774,58.446,50.361)" fill="#788c2f"/>
<use xlink:href="#outline" transform="matrix(0.008895,0.059517,-0.059517,0.008895,68.566,53.728)" fill="#788c2f"/>
<use xlink:href="#outline" transform="matrix(-0.025794,0.050842,0.050842,0.025794,58.269,54.127)" fill="#899229"/>
<use xlink:href="#outline" transform="matrix(-0.009802,0.056162,-0.056162,-0.009802,66.452,56.85)" fill="#899229"/>
<use xlink:href="#outline" transform="matrix(0.051512,0.036607,0.036607,-0.051512,28.224,80.072)" fill="#587e37"/>
<use xlink:href="#outline" transform="matrix(0.043643,0.031016,0.031016,-0.043643,30.915,77.118)" fill="#688533"/>
<use xlink:href="#outline" transform="matrix(0.053281,-0.027973,-0.027973,-0.053281,36.707,82.796)" fill="#788c2f"/>
<use xlink:href="#outline" transform="matrix(0.008895,-0.059517,0.059517,0.008895,28.013,76.618)" fill="#788c2f"/>
<use xlink:href="#outline" transform="matrix(0.039531,-0.041079,-0.041079,-0.039531,37.977,79.247)" fill="#899229"/>
<use xlink:href="#outline" transform="matrix(0.025794,-0.050842,0.050842,0.025794,30.947,74.251)" fill="#899229"/>
<use xlink:href="#outline" transform="matrix(0.059964,-0.019947,0.019947,0.059964,32.646,50.487)" fill="#587e37"/>
<use xlink:href="#outline" transform="matrix(0.050805,-0.0169,0.0169,0.050805,34.356,54.098)" fill="#688533"/>
<use xlink:href="#outline" transform="matrix(0.042774,0.042329,-0.042329,0.042774,41.554,50.361)" fill="#788c2f"/>
<use xlink:href="#outline" transform="matrix(-0.008895,0.059517,0.059517,0.008895,31.434,53.728)" fill="#788c2f"/>
<use xlink:href="#outline" transform="matrix(0.025794,0.050842,-0.050842,0.025794,41.731,54.127)" fill="#899229"/>
<use xlink:href="#outline" transform="matrix(0.009802,0.056162,0.056162,-0.009802,33.548,56.85)" fill="#899229"/>
<use xlink:href="#outline" transform="matrix(0.051512,0.036607,0.036607,-0.051512,20.229,58.994)" fill="#4a773a"/>
<use xlink:href="#outline" transform="matrix(0.043643,0.031016,0.031016,-0.043643,22.92,56.04)" fill="#597e37"/>
<use xlink:href="#outline" transform="matrix(0.053281,-0.027973,-0.027973,-0.053281,28.711,61.718)" fill="#698533"/>
<use xlink:href="#outline" transform="matrix(0.008895,-0.059517,0.059517,0.008895,20.018,55.54)" fill="#698533"/>
<use xlink:href="#outline" transform="matrix(0.039531,-0.041079,-0.041079,-0.039531,29.982,58.169)" fill="#798c2e"/>
<use xlink:href="#outline" transform="matrix(0.025794,-0.050842,0.050842,0.025794,22.952,53.173)" fill="#798c2e"/>
<use xlink:href="#outline" transform="matrix(0.062324,0,0,0.062324,46.884,15.566)" fill="#0e513b"/>
<use xlink:href="#outline" transform="matrix(0.052804,0,0,0.052804,47.36,19.478)" fill="#1a593c"/>
<use xlink:href="#outline" transform="matrix(0.026852,0.052928,-0.052928,0.026852,55.259,18.222)" fill="#26613d"/>
<use xlink:href="#outline" transform="matrix(-0.026852,0.052928,0.052928,0.026852,44.741,18.222)" fill="#26613d"/>
<use xlink:href="#outline" transform="matrix(0.008311,0.055608,-0.055608,0.008311,54.253,21.802)" fill="#336a3d"/>
<use xlink:href="#outline" transform="matrix(-0.008311,0.055608,0.055608,0.008311,45.747,21.802)" fill="#336a3d"/>
<use xlink:href="#outline" transform="matrix(0.062324,0,0,0.062324,46.884,30.661)" fill="#19593c"/>
<use xlink:href="#outline" transform="matrix(0.052804,0,0,0.052804,47.36,34.573)" fill="#25613d"/>
<use xlink:href="#outline" transform="matrix(0.026852,0.052928,-0.052928,0.026852,55.259,33.317)" fill="#32693d"/>
<use xlink:href="#outline" transform="matrix(-0.026852,0.052928,0.052928,0.026852,44.741,33.317)" fill="#32693d"/>
<use xlink:href="#outline" transform="matrix(0.008311,0.055608,-0.055608,0.008311,54.253,36.896)" fill="#40713b"/>
<use xlink:href="#outline" transform="matrix(-0.008311,0.055608,0.055608,0.008311,45.747,36.896)" fill="#40713b"/>
<use xlink:href="#outline" transform="matrix(-0.059868,0,0,0.059868,58.881,55.743)" fill="#638335"/>
<use xlink:href="#outline" transform="matrix(-0.050724,0,0,0.050724,58.423,59.5)" fill="#738a30"/>
<use xlink:href="#outline" transform="matrix(-0.025794,0.050842,0.050842,0.025794,50.835,58.294)" fill="#84902b"/>
<use xlink:href="#outline" transform="matrix(0.025794,0.050842,-0.050842,0.025794,60.939,58.294)" fill="#84902b"/>
<use xlink:href="#outline" transform="matrix(-0.007983,0.053417,0.053417,0.007983,51.802,61.732)" fill="#959624"/>
<use xlink:href="#outline" transform="matrix(0.007983,0.053417,-0.053417,0.007983,59.972,61.732)" fill="#959624"/>
<use xlink:href="#outline" transform="matrix(-0.057252,0.017504,-0.017504,-0.057252,62.136,77.523)" fill="#638335"/>
<use xlink:href="#outline" transform="matrix(-0.048507,0.01483,-0.01483,-0.048507,60.6,74.063)" fill="#738a30"/>
<use xlink:href="#outline" transform="matrix(-0.039531,-0.041079,0.041079,-0.039531,53.696,77.435)" fill="#84902b"/>
<use xlink:href="#outline" transform="matrix(0.009802,-0.056162,-0.056162,-0.009802,63.358,74.481)" fill="#84902b"/>
<use xlink:href="#outline" transform="matrix(-0.023252,-0.048749,0.048749,-0.023252,53.615,73.865)" fill="#959624"/>
<use xlink:href="#outline" transform="matrix(-0.007983,-0.053417,-0.053417,0.007983,61.429,71.476)" fill="#959624"/>
<use xlink:href="#outline" transform="matrix(0.059868,0,0,0.059868,41.119,55.743)" fill="#638335"/>
<use xlink:href="#outline" transform="matrix(0.050724,0,0,0.050724,41.577,59.5)" fill="#738a30"/>
<use xlink:href="#outline" transform="matrix(0.025794,0.050842,-0.050842,0.025794,49.165,58.294)" fill="#84902b"/>
<use xlink:href="#outline" transform="matrix(-0.025794,0.050842,0.050842,0.025794,39.061,58.294)" fill="#84902b"/>
<use xlink:href="#outline" transform="matrix(0.007983,0.053417,-0.053417,0.007983,48.198,61.732)" fill="#959624"/>
<use xlink:href="#outline" transform="matrix(-0.007983,0.053417,0.053417,0.007983,40.028,61.732)" fill="#959624"/>
<use xlink:href="#outline" transform="matrix(0.057252,0.017504,0.017504,-0.057252,37.864,77.523)" fill="#638335"/>
<use xlink:href="#outline" transform="matrix(0.048507,0.01483,0.01483,-0.048507,39.4,74.063)" fill="#738a30"/>
<use xlink:href="#outline" transform="matrix(0.039531,-0.041079,-0.041079,-0.039531,46.304,77.435)" fill="#84902b"/>
<use xlink:href="#outline" transform="matrix(-0.009802,-0.056162,0.056162,-0.009802,36.642,74.481)" fill="#84902b"/>
<use xlink:href="#outline" transform="matrix(0.023252,-0.048749,-0.048749,-0.023252,46.385,73.865)" fill="#959624"/>
<use xlink:href="#outline" transform="matrix(0.007983,-0.053417,0.053417,0.007983,38.571,71.476)" fill="#959624"/>
<use xlink:href="#outline" transform="matrix(0.026852,0.052928,-0.052928,0.026852,64.047,40.424)" fill="#2b643d"/>
<use xlink:href="#outline" transform="matrix(0.02275,0.044843,-0.044843,0.02275,60.93,42.514)" fill="#386c3c"/>
<use xlink:href="#outline" transform="matrix(-0.033379,0.045606,-0.045606,-0.033379,65.4,48.681)" fill="#46743b"/>
<use xlink:href="#outline" transform="matrix(-0.056516,0,0,0.056516,60.868,39.748)" fill="#46743b"/>
<use xlink:href="#outline" transform="matrix(-0.043643,0.031016,-0.031016,-0.043643,61.926,49.368)" fill="#547c38"/>
<use xlink:href="#outline" transform="matrix(-0.050805,0.0169,0.0169,0.050805,58.262,42.145)" fill="#547c38"/>
<use xlink:href="#outline" transform="matrix(0.026852,0.052928,-0.052928,0.026852,82.284,41.359)" fill="#376c3c"/>
<use xlink:href="#outline" transform="matrix(0.02275,0.044843,-0.044843,0.02275,79.167,43.448)" fill="#45743b"/>
<use xlink:href="#outline" transform="matrix(-0.033379,0.045606,-0.045606,-0.033379,83.636,49.615)" fill="#537b38"/>
<use xlink:href="#outline" transform="matrix(-0.056516,0,0,0.056516,79.105,40.683)" fill="#537b38"/>
<use xlink:href="#outline" transform="matrix(-0.043643,0.031016,-0.031016,-0.043643,80.163,50.303)" fill="#638235"/>
<use xlink:href="#outline" transform="matrix(-0.050805,0.0169,0.0169,0.050805,76.499,43.08)" fill="#638235"/>
<use xlink:href="#outline" transform="matrix(-0.026852,0.052928,0.052928,0.026852,35.953,40.424)" fill="#2b643d"/>
<use xlink:href="#outline" transform="matrix(-0.02275,0.044843,0.044843,0.02275,39.07,42.514)" fill="#386c3c"/>
<use xlink:href="#outline" transform="matrix(0.033379,0.045606,0.045606,-0.033379,34.6,48.681)" fill="#46743b"/>
<use xlink:href="#outline" transform="matrix(0.056516,0,0,0.056516,39.132,39.748)" fill="#46743b"/>
<use xlink:href="#outline" transform="matrix(0.043643,0.031016,0.031016,-0.043643,38.074,49.368)" fill="#547c38"/>
<use xlink:href="#outline" transform="matrix(0.050805,0.0169,-0.0169,0.050805,41.738,42.145)" fill="#547c38"/>
<use xlink:href="#outline" transform="matrix(-0.026852,0.052928,0.052928,0.026852,17.716,41.359)" fill="#376c3c"/>
<use xlink:href="#outline" transform="matrix(-0.02275,0.044843,0.044843,0.02275,20.833,43.448)" fill="#45743b"/>
<use xlink:href="#outline" transform="matrix(0.033379,0.045606,0.045606,-0.033379,16.364,49.615)" fill="#537b38"/>
<use xlink:href="#outline" transform="matrix(0.056516,0,0,0.056516,20.895,40.683)" fill="#537b38"/>
<use xlink:href="#outline" transform="matrix(0.043643,0.031016,0.031016,-0.043643,19.837,50.303)" fill="#638235"/>
<use xlink:href="#outline" transform="matrix(0.050805,0.0169,-0.0169,0.050805,23.501,43.08)" fill="#638235"/>
<use xlink:href="#outline" transform="matrix(0.008311,0.055608,-0.055608,0.008311,60.341,49.024)" fill="#346a3d"/>
<use xlink:href="#outline" transform="matrix(0.007041,0.047114,-0.047114,0.007041,56.914,49.971)" fill="#41723b"/>
<use xlink:href="#outline" transform="matrix(-0.043643,0.031016,-0.031016,-0.043643,59.088,56.851)" fill="#507939"/>
<use xlink:href="#outline" transform="matrix(-0.050805,-0.0169,-0.0169,0.050805,57.686,47.466)" fill="#507939"/>
<use xlink:href="#outline" transform="matrix(-0.048507,0.01483,-0.01483,-0.048507,55.76,56.431)" fill="#5f8136"/>
<use xlink:href="#outline" transform="matrix(-0.050724,0,0,0.050724,54.626,48.842)" fill="#5f8136"/>
<use xlink:href="#outline" transform="matrix(-0.008311,0.055608,0.055608,0.008311,39.659,49.024)" fill="#346a3d"/>
<use xlink:href="#outline" transform="matrix(-0.007041,0.047114,0.047114,0.007041,43.086,49.971)" fill="#41723b"/>
<use xlink:href="#outline" transform="matrix(0.043643,0.031016,0.031016,-0.043643,40.912,56.851)" fill="#507939"/>
<use xlink:href="#outline" transform="matrix(0.050805,-0.0169,0.0169,0.050805,42.314,47.466)" fill="#507939"/>
<use xlink:href="#outline" transform="matrix(0.048507,0.01483,0.01483,-0.048507,44.24,56.431)" fill="#5f8136"/>
<use xlink:href="#outline" transform="matrix(0.050724,0,0,0.050724,45.374,48.842)" fill="#5f8136"/>
<use xlink:href="#outline" transform="matrix(0.008311,0.055608,-0.055608,0.008311,69.668,62.421)" fill="#4e7839"/>
<use xlink:href="#outline" transform="matrix(0.007041,0.047114,-0.047114,0.007041,66.241,63.368)" fill="#5d8036"/>
<use xlink:href="#outline" transform="matrix(-0.043643,0.031016,-0.031016,-0.043643,68.415,70.248)" fill="#6d8732"/>
<use xlink:href="#outline" transform="matrix(-0.050805,-0.0169,-0.0169,0.050805,67.012,60.864)" fill="#6d8732"/>
<use xlink:href="#outline" transform="matrix(-0.048507,0.01483,-0.01483,-0.048507,65.087,69.828)" fill="#7d8d2d"/>
<use xlink:href="#outline" transform="matrix(-0.050724,0,0,0.050724,63.953,62.239)" fill="#7d8d2d"/>
<use xlink:href="#outline" transform="matrix(-0.008311,0.055608,0.055608,0.008311,30.332,62.421)" fill="#4e7839"/>
<use xlink:href="#outline" transform="matrix(-0.007041,0.047114,0.047114,0.007041,33.759,63.368)" fill="#5d8036"/>
<use xlink:href="#outline" transform="matrix(0.043643,0.031016,0.031016,-0.043643,31.585,70.248)" fill="#6d8732"/>
<use xlink:href="#outline" transform="matrix(0.050805,-0.0169,0.0169,0.050805,32.988,60.864)" fill="#6d8732"/>
<use xlink:href="#outline" transform="matrix(0.048507,0.01483,0.01483,-0.048507,34.913,69.828)" fill="#7d8d2d"/>
<use xlink:href="#outline" transform="matrix(0.050724,0,0,0.050724,36.047,62.239)" fill="#7d8d2d"/>
<use xlink:href="#outline" transform="matrix(0.052804,0,0,0.052804,47.36,39.931)" fill="#225e3d"/>
<use xlink:href="#outline" transform="matrix(0.044739,0,0,0.044739,47.763,43.246)" fill="#2e673d"/>
<use xlink:href="#outline" transform="matrix(0.02275,0.044843,-0.044843,0.02275,54.456,42.182)" fill="#3c6f3c"/>
<use xlink:href="#outline" transform="matrix(-0.02275,0.044843,0.044843,0.02275,45.544,42.182)" fill="#3c6f3c"/>
<use xlink:href="#outline" transform="matrix(0.007041,0.047114,-0.047114,0.007041,53.603,45.214)" fill="#4a763a"/>
<use xlink:href="#outline" transform="matrix(-0.007041,0.047114,0.047114,0.007041,46.397,45.214)" fill="#4a763a"/>
<use xlink:href="#outline" transform="matrix(0.030822,0,0,0.030822,48.459,4.838)" fill="#064b39"/>
<use xlink:href="#outline" transform="matrix(0.026114,0,0,0.026114,48.694,6.772)" fill="#12533b"/>
<use xlink:href="#outline" transform="matrix(0.013279,0.026175,-0.026175,0.013279,52.601,6.151)" fill="#1e5c3d"/>
<use xlink:href="#outline" transform="matrix(-0.013279,0.026175,0.026175,0.013279,47.399,6.151)" fill="#1e5c3d"/>
<use xlink:href="#outline" transform="matrix(0.00411,0.0275,-0.0275,0.00411,52.103,7.921)" fill="#2a643d"/>
<use xlink:href="#outline" transform="matrix(-0.00411,0.0275,0.0275,0.00411,47.897,7.921)" fill="#2a643d"/>
<use xlink:href="#outline" transform="matrix(0.013279,0.026175,-0.026175,0.013279,56.947,9.666)" fill="#16573c"/>
<use xlink:href="#outline" transform="matrix(0.011251,0.022177,-0.022177,0.011251,55.405,10.699)" fill="#235f3d"/>
<use xlink:href="#outline" transform="matrix(-0.016507,0.022554,-0.022554,-0.016507,57.616,13.749)" fill="#2f673d"/>
<use xlink:href="#outline" transform="matrix(-0.027949,0,0,0.027949,55.375,9.332)" fill="#2f673d"/>
<use xlink:href="#outline" transform="matrix(-0.021583,0.015338,-0.015338,-0.021583,55.898,14.089)" fill="#3d6f3c"/>
<use xlink:href="#outline" transform="matrix(-0.025125,0.008358,0.008358,0.025125,54.086,10.517)" fill="#3d6f3c"/>
<use xlink:href="#outline" transform="matrix(-0.013279,0.026175,0.026175,0.013279,43.053,9.666)" fill="#16573c"/>
<use xlink:href="#outline" transform="matrix(-0.011251,0.022177,0.022177,0.011251,44.595,10.699)" fill="#235f3d"/>
<use xlink:href="#outline" transform="matrix(0.016507,0.022554,0.022554,-0.016507,42.384,13.749)" fill="#2f673d"/>
<use xlink:href="#outline" transform="matrix(0.027949,0,0,0.027949,44.625,9.332)" fill="#2f673d"/>
<use xlink:href="#outline" transform="matrix(0.021583,0.015338,0.015338,-0.021583,44.102,14.089)" fill="#3d6f3c"/>
<use xlink:href="#outline" transform="matrix(0.025125,0.008358,-0.008358,0.025125,45.914,10.517)" fill="#3d6f3c"/>
<use xlink:href="#outline" transform="matrix(0.013279,0.026175,-0.026175,0.013279,67.319,18.054)" fill="#11533b"/>
<use xlink:href="#outline" transform="matrix(0.011251,0.022177,-0.022177,0.011251,65.777,19.087)" fill="#1d5b3d"/>
<use xlink:href="#outline" transform="matrix(-0.016507,0.022554,-0.022554,-0.016507,67.988,22.137)" fill="#2a643d"/>
<use xlink:href="#outline" transform="matrix(-0.027949,0,0,0.027949,65.747,17.72)" fill="#2a643d"/>
<use xlink:href="#outline" transform="matrix(-0.021583,0.015338,-0.015338,-0.021583,66.27,22.477)" fill="#376c3c"/>
<use xlink:href="#outline" transform="matrix(-0.025125,0.008358,0.008358,0.025125,64.458,18.905)" fill="#376c3c"/>
<use xlink:href="#outline" transform="matrix(0.013279,0.026175,-0.026175,0.013279,92.073,38.074)" fill="#215e3d"/>
<use xlink:href="#outline" transform="matrix(0.011251,0.022177,-0.022177,0.011251,90.532,39.107)" fill="#2e663d"/>
<use xlink:href="#outline" transform="matrix(-0.016507,0.022554,-0.022554,-0.016507,92.742,42.157)" fill="#3b6e3c"/>
<use xlink:href="#outline" transform="matrix(-0.027949,0,0,0.027949,90.501,37.74)" fill="#3b6e3c"/>
<use xlink:href="#outline" transform="matrix(-0.021583,0.015338,-0.015338,-0.021583,91.025,42.497)" fill="#49763a"/>
<use xlink:href="#outline" transform="matrix(-0.025125,0.008358,0.008358,0.025125,89.212,38.925)" fill="#49763a"/>
<use xlink:href="#outline" transform="matrix(-0.013279,0.026175,0.026175,0.013279,32.681,18.054)" fill="#11533b"/>
<use xlink:href="#outline" transform="matrix(-0.011251,0.022177,0.022177,0.011251,34.223,19.087)" fill="#1d5b3d"/>
<use xlink:href="#outline" transform="matrix(0.016507,0.022554,0.022554,-0.016507,32.012,22.137)" fill="#2a643d"/>
<use xlink:href="#outline" transform="matrix(0.027949,0,0,0.027949,34.253,17.72)" fill="#2a643d"/>
<use xlink:href="#outline" transform="matrix(0.021583,0.015338,0.015338,-0.021583,33.73,22.477)" fill="#376c3c"/>
<use xlink:href="#outline" transform="matrix(0.025125,0.008358,-0.008358,0.025125,35.542,18.905)" fill="#376c3c"/>
<use xlink:href="#outline" transform="matrix(-0.013279,0.026175,0.026175,0.013279,7.927,38.074)" fill="#215e3d"/>
<use xlink:href="#outline" transform="matrix(-0.011251,0.022177,0.022177,0.011251,9.468,39.107)" fill="#2e663d"/>
<use xlink:href="#outline" transform="matrix(0.016507,0.022554,0.022554,-0.016507,7.258,42.157)" fill="#3b6e3c"/>
<use xlink:href="#outline" transform="matrix(0.027949,0,0,0.027949,9.499,37.74)" fill="#3b6e3c"/>
<use xlink:href="#outline" transform="matrix(0.021583,0.015338,0.015338,-0.021583,8.975,42.497)" fill="#49763a"/>
<use xlink:href="#outline" transform="matrix(0.025125,0.008358,-0.008358,0.025125,10.788,38.925)" fill="#49763a"/>
<use xlink:href="#outline" transform="matrix(-0.027949,0,0,0.027949,74.052,30.369)" fill="#2e663d"/>
<use xlink:href="#outline" transform="matrix(-0.02368,0,0,0.02368,73.838,32.123)" fill="#3b6e3c"/>
<use xlink:href="#outline" transform="matrix(-0.012042,0.023736,0.023736,0.012042,70.296,31.56)" fill="#49763a"/>
<use xlink:href="#outline" transform="matrix(0.012042,0.023736,-0.023736,0.012042,75.013,31.56)" fill="#49763a"/>
<use xlink:href="#outline" transform="matrix(-0.003727,0.024938,0.024938,0.003727,70.747,33.165)" fill="#587d37"/>
<use xlink:href="#outline" transform="matrix(0.003727,0.024938,-0.024938,0.003727,74.561,33.165)" fill="#587d37"/>
<use xlink:href="#outline" transform="matrix(0.016507,0.022554,0.022554,-0.016507,11.025,59.785)" fill="#2e663d"/>
<use xlink:href="#outline" transform="matrix(0.013986,0.019109,0.019109,-0.013986,12.567,58.921)" fill="#3b6e3c"/>
<use xlink:href="#outline" transform="matrix(0.026266,-0.004301,-0.004301,-0.026266,14.204,62.112)" fill="#49763a"/>
<use xlink:href="#outline" transform="matrix(0.012042,-0.023736,0.023736,0.012042,11.419,58.306)" fill="#49763a"/>
<use xlink:href="#outline" transform="matrix(0.022325,-0.011721,-0.011721,-0.022325,15.233,60.8)" fill="#587d37"/>
<use xlink:href="#outline" transform="matrix(0.017923,-0.017736,0.017736,0.017923,12.98,57.722)" fill="#587d37"/>
<use xlink:href="#outline" transform="matrix(0.027949,0,0,0.027949,25.948,30.369)" fill="#2e663d"/>
<use xlink:href="#outline" transform="matrix(0.02368,0,0,0.02368,26.162,32.123)" fill="#3b6e3c"/>
<use xlink:href="#outline" transform="matrix(0.012042,0.023736,-0.023736,0.012042,29.704,31.56)" fill="#49763a"/>
<use xlink:href="#outline" transform="matrix(-0.012042,0.023736,0.023736,0.012042,24.987,31.56)" fill="#49763a"/>
<use xlink:href="#outline" transform="matrix(0.003727,0.024938,-0.024938,0.003727,29.253,33.165)" fill="#587d37"/>
<use xlink:href="#outline" transform="matrix(-0.003727,0.024938,0.024938,0.003727,25.439,33.165)" fill="#587d37"/>
<use xlink:href="#outline" transform="matrix(-0.016507,0.022554,-0.022554,-0.016507,66.875,27.342)" fill="#225f3d"/>
<use xlink:href="#outline" transform="matrix(-0.013986,0.019109,-0.019109,-0.013986,65.334,26.479)" fill="#2f673d"/>
<use xlink:href="#outline" transform="matrix(-0.026266,-0.004301,0.004301,-0.026266,63.696,29.67)" fill="#3c6f3c"/>
<use xlink:href="#outline" transform="matrix(-0.012042,-0.023736,-0.023736,0.012042,66.482,25.863)" fill="#3c6f3c"/>
<use xlink:href="#outline" transform="matrix(-0.022325,-0.011721,0.011721,-0.022325,62.667,28.358)" fill="#4b773a"/>
<use xlink:href="#outline" transform="matrix(-0.017923,-0.017736,-0.017736,0.017923,64.92,25.28)" fill="#4b773a"/>
<use xlink:href="#outline" transform="matrix(-0.027949,0,0,0.027949,60.89,15.544)" fill="#225f3d"/>
<use xlink:href="#outline" transform="matrix(-0.02368,0,0,0.02368,60.676,17.298)" fill="#2f673d"/>
<use xlink:href="#outline" transform="matrix(-0.012042,0.023736,0.023736,0.012042,57.134,16.735)" fill="#3c6f3c"/>
<use xlink:href="#outline" transform="matrix(0.012042,0.023736,-0.023736,0.012042,61.851,16.735)" fill="#3c6f3c"/>
<use xlink:href="#outline" transform="matrix(-0.003727,0.024938,0.024938,0.003727,57.585,18.34)" fill="#4b773a"/>
<use xlink:href="#outline" transform="matrix(0.003727,0.024938,-0.024938,0.003727,61.399,18.34)" fill="#4b773a"/>
<use xlink:href="#outline" transform="matrix(-0.016507,0.022554,-0.022554,-0.016507,91.63,47.362)" fill="#33693d"/>
<use xlink:href="#outline" transform="matrix(-0.013986,0.019109,-0.019109,-0.013986,90.088,46.498)" fill="#41713b"/>
<use xlink:href="#outline" transform="matrix(-0.026266,-0.004301,0.004301,-0.026266,88.45,49.69)" fill="#4f7939"/>
<use xlink:href="#outline" transform="matrix(-0.012042,-0.023736,-0.023736,0.012042,91.236,45.883)" fill="#4f7939"/>
<use xlink:href="#outline" transform="matrix(-0.022325,-0.011721,0.011721,-0.022325,87.422,48.377)" fill="#5e8036"/>
<use xlink:href="#outline" transform="matrix(-0.017923,-0.017736,-0.017736,0.017923,89.674,45.299)" fill="#5e8036"/>
<use xlink:href="#outline" transform="matrix(-0.027949,0,0,0.027949,85.644,35.563)" fill="#33693d"/>
<use xlink:href="#outline" transform="matrix(-0.02368,0,0,0.02368,85.431,37.318)" fill="#41713b"/>
<use xlink:href="#outline" transform="matrix(-0.012042,0.023736,0.023736,0.012042,81.888,36.755)" fill="#4f7939"/>
<use xlink:href="#outline" transform="matrix(0.012042,0.023736,-0.023736,0.012042,86.605,36.755)" fill="#4f7939"/>
<use xlink:href="#outline" transform="matrix(-0.003727,0.024938,0.024938,0.003727,82.339,38.36)" fill="#5e8036"/>
<use xlink:href="#outline" transform="matrix(0.003727,0.024938,-0.024938,0.003727,86.154,38.36)" fill="#5e8036"/>
<use xlink:href="#outline" transform="matrix(0.016507,0.022554,0.022554,-0.016507,33.125,27.342)" fill="#225f3d"/>
<use xlink:href="#outline" transform="matrix(0.013986,0.019109,0.019109,-0.013986,34.666,26.479)" fill="#2f673d"/>
<use xlink:href="#outline" transform="matrix(0.026266,-0.004301,-0.004301,-0.026266,36.304,29.67)" fill="#3c6f3c"/>
<use xlink:href="#outline" transform="matrix(0.012042,-0.023736,0.023736,0.012042,33.518,25.863)" fill="#3c6f3c"/>
<use xlink:href="#outline" transform="matrix(0.022325,-0.011721,-0.011721,-0.022325,37.333,28.358)" fill="#4b773a"/>
<use xlink:href="#outline" transform="matrix(0.017923,-0.017736,0.017736,0.017923,35.08,25.28)" fill="#4b773a"/>
<use xlink:href="#outline" transform="matrix(0.027949,0,0,0.027949,39.11,15.544)" fill="#225f3d"/>
<use xlink:href="#outline" transform="matrix(0.02368,0,0,0.02368,39.324,17.298)" fill="#2f673d"/>
<use xlink:href="#outline" transform="matrix(0.012042,0.023736,-0.023736,0.012042,42.866,16.735)" fill="#3c6f3c"/>
<use xlink:href="#outline" transform="matrix(-0.012042,0.023736,0.023736,0.012042,38.149,16.735)" fill="#3c6f3c"/>
<use xlink:href="#outline" transform="matrix(0.003727,0.024938,-0.024938,0.003727,42.415,18.34)" fill="#4b773a"/>
<use xlink:href="#outline" transform="matrix(-0.003727,0.024938,0.024938,0.003727,38.601,18.34)" fill="#4b773a"/>
<use xlink:href="#outline" transform="matrix(0.016507,0.022554,0.022554,-0.016507,8.37,47.362)" fill="#33693d"/>
<use xlink:href="#outline" transform="matrix(0.013986,0.019109,0.019109,-0.013986,9.912,46.498)" fill="#41713b"/>
<use xlink:href="#outline" transform="matrix(0.026266,-0.004301,-0.004301,-0.026266,11.55,49.69)" fill="#4f7939"/>
<use xlink:href="#outline" transform="matrix(0.012042,-0.023736,0.023736,0.012042,8.764,45.883)" fill="#4f7939"/>
<use xlink:href="#outline" transform="matrix(0.022325,-0.011721,-0.011721,-0.022325,12.578,48.377)" fill="#5e8036"/>
<use xlink:href="#outline" transform="matrix(0.017923,-0.017736,0.017736,0.017923,10.326,45.299)" fill="#5e8036"/>
<use xlink:href="#outline" transform="matrix(0.027949,0,0,0.027949,14.356,35.563)" fill="#33693d"/>
<use xlink:href="#outline" transform="matrix(0.02368,0,0,0.02368,14.569,37.318)" fill="#41713b"/>
<use xlink:href="#outline" transform="matrix(0.012042,0.023736,-0.023736,0.012042,18.112,36.755)" fill="#4f7939"/>
<use xlink:href="#outline" transform="matrix(-0.012042,0.023736,0.023736,0.012042,13.395,36.755)" fill="#4f7939"/>
<use xlink:href="#outline" transform="matrix(0.003727,0.024938,-0.024938,0.003727,17.661,38.36)" fill="#5e8036"/>
<use xlink:href="#outline" transform="matrix(-0.003727,0.024938,0.024938,0.003727,13.846,38.36)" fill="#5e8036"/>
<use xlink:href="#outline" transform="matrix(-0.016507,0.022554,-0.022554,-0.016507,88.975,59.785)" fill="#2e663d"/>
<use xlink:href="#outline" transform="matrix(-0.013986,0.019109,-0.019109,-0.013986,87.433,58.921)" fill="#3b6e3c"/>
<use xlink:href="#outline" transform="matrix(-0.026266,-0.004301,0.004301,-0.026266,85.796,62.112)" fill="#49763a"/>
<use xlink:href="#outline" transform="matrix(-0.012042,-0.023736,-0.023736,0.012042,88.581,58.306)" fill="#49763a"/>
<use xlink:href="#outline" transform="matrix(-0.022325,-0.011721,0.011721,-0.022325,84.767,60.8)" fill="#587d37"/>
<use xlink:href="#outline" transform="matrix(-0.017923,-0.017736,-0.017736,0.017923,87.02,57.722)" fill="#587d37"/>
</g></g>
</svg>
