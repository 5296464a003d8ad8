<svg xmlns="http://www.w3.org/2000/svg" viewBox="0 0 1158 620" font-family="sans-serif">
<rect width="1158" height="620" fill="#101c3d"/>
<text x='36' y='52' font-size='28' fill='#f6efdc' text-anchor='start'>1 &lt;b&gt;&amp;c 10, 00:00:07.700</text>

<text x='1122' y='52' font-size='28' fill='#d9b25f' text-anchor='end'>Nowruz mobarak!</text>

<text x='36' y='82' font-size='16' fill='#f6efdc' text-anchor='start'>The balls haven&#39;t settled.</text>

<polyline points='50,570 50,130' fill='none' stroke='#5b6f9f' stroke-width='4'/>
<circle cx='50' cy='570' r='9' fill='#d9b25f'/>
<circle cx='50' cy='130' r='9' fill='#d9b25f'/>
<polyline points='50,585 63,585 933,585 958,569' fill='none' stroke='#5b6f9f' stroke-width='3'/>
<polyline points='160,282 754,290' fill='none' stroke='#5b6f9f' stroke-width='4'/>
<polygon points='189,300 186,303 183,307 180,310 176,312 172,314 168,315 164,316 159,316 155,316 150,315 146,313 142,311 139,308 135,305 132,302 130,298 128,294 127,290 126,286 126,281 126,277 127,272 129,268 131,264 114,254 118,248 123,243 128,238 134,235 141,232 147,229 154,228 161,228 168,229 175,230 182,233 188,236 194,240 199,245 204,250 207,256 210,263 213,269 214,276 214,283 213,290 212,297 209,304 206,310' fill='#d9b25f'/>
<circle cx='160' cy='282' r='7' fill='#101c3d'/>
<text x='160' y='360' font-size='14' fill='#d9b25f' text-anchor='middle'>&quot;B&#39; دی‎, 3 days</text>
<polyline points='124,536 108,460' fill='none' stroke='#9ad17b' stroke-width='2'/>
<polyline points='127,536 113,468' fill='none' stroke='#9ad17b' stroke-width='2'/>
<polyline points='130,536 117,456' fill='none' stroke='#9ad17b' stroke-width='2'/>
<polyline points='133,536 121,464' fill='none' stroke='#9ad17b' stroke-width='2'/>
<polyline points='136,536 126,472' fill='none' stroke='#9ad17b' stroke-width='2'/>
<polyline points='139,536 130,460' fill='none' stroke='#9ad17b' stroke-width='2'/>
<polyline points='142,536 134,468' fill='none' stroke='#9ad17b' stroke-width='2'/>
<polyline points='145,536 139,456' fill='none' stroke='#9ad17b' stroke-width='2'/>
<polyline points='148,536 143,464' fill='none' stroke='#9ad17b' stroke-width='2'/>
<polyline points='151,536 147,472' fill='none' stroke='#9ad17b' stroke-width='2'/>
<polyline points='154,536 152,460' fill='none' stroke='#9ad17b' stroke-width='2'/>
<polyline points='157,536 156,468' fill='none' stroke='#9ad17b' stroke-width='2'/>
<polyline points='160,536 160,456' fill='none' stroke='#9ad17b' stroke-width='2'/>
<polyline points='163,536 164,464' fill='none' stroke='#9ad17b' stroke-width='2'/>
<polyline points='166,536 168,472' fill='none' stroke='#9ad17b' stroke-width='2'/>
<polyline points='169,536 173,460' fill='none' stroke='#9ad17b' stroke-width='2'/>
<polyline points='172,536 177,468' fill='none' stroke='#9ad17b' stroke-width='2'/>
<polyline points='175,536 181,456' fill='none' stroke='#9ad17b' stroke-width='2'/>
<polyline points='178,536 186,464' fill='none' stroke='#9ad17b' stroke-width='2'/>
<polyline points='181,536 190,472' fill='none' stroke='#9ad17b' stroke-width='2'/>
<polyline points='184,536 194,460' fill='none' stroke='#9ad17b' stroke-width='2'/>
<polyline points='187,536 199,468' fill='none' stroke='#9ad17b' stroke-width='2'/>
<polyline points='190,536 203,456' fill='none' stroke='#9ad17b' stroke-width='2'/>
<polyline points='193,536 207,464' fill='none' stroke='#9ad17b' stroke-width='2'/>
<polyline points='196,536 212,472' fill='none' stroke='#9ad17b' stroke-width='2'/>
<polygon points='112,536 208,536 190,554 130,554' fill='#3fd0c9'/>
<polyline points='50,145 872,201 838,217' fill='none' stroke='#5b6f9f' stroke-width='3'/>
<polyline points='838,233 958,281 958,353 958,425 958,497 958,569' fill='none' stroke='#5b6f9f' stroke-width='3'/>
<polyline points='838,233 872,273 838,289' fill='none' stroke='#5b6f9f' stroke-width='3'/>
<polyline points='838,305 958,353 958,425 958,497 958,569' fill='none' stroke='#5b6f9f' stroke-width='3'/>
<polyline points='838,305 872,345 838,361' fill='none' stroke='#5b6f9f' stroke-width='3'/>
<polyline points='838,377 958,425 958,497 958,569' fill='none' stroke='#5b6f9f' stroke-width='3'/>
<polyline points='838,377 872,417 838,433' fill='none' stroke='#5b6f9f' stroke-width='3'/>
<polyline points='838,449 958,497 958,569' fill='none' stroke='#5b6f9f' stroke-width='3'/>
<polyline points='838,449 872,489 838,505' fill='none' stroke='#5b6f9f' stroke-width='3'/>
<polyline points='838,521 958,569' fill='none' stroke='#5b6f9f' stroke-width='3'/>
<polygon points='796,227 788,240 804,240' fill='#5b6f9f'/>
<polyline points='754,215 754,233 838,217' fill='none' stroke='#d9b25f' stroke-width='3'/>
<polyline points='890,230 890,254' fill='none' stroke='#f0566a' stroke-width='4'/>
<circle cx='890' cy='230' r='4' fill='#f0566a'/>
<text x='1022' y='218' font-size='22' fill='#f6efdc' text-anchor='end'>0</text>
<text x='1032' y='218' font-size='14' fill='#d9b25f' text-anchor='start'>8-hour</text>
<circle cx='772' cy='215' r='2' fill='#5b6f9f'/>
<circle cx='800' cy='210' r='2' fill='#5b6f9f'/>
<polygon points='796,299 788,312 804,312' fill='#5b6f9f'/>
<polyline points='754,287 754,305 838,289' fill='none' stroke='#d9b25f' stroke-width='3'/>
<polyline points='890,302 890,326' fill='none' stroke='#f0566a' stroke-width='4'/>
<circle cx='890' cy='302' r='4' fill='#f0566a'/>
<text x='1022' y='290' font-size='22' fill='#f6efdc' text-anchor='end'>1</text>
<text x='1032' y='290' font-size='14' fill='#d9b25f' text-anchor='start'>day</text>
<circle cx='772' cy='287' r='2' fill='#5b6f9f'/>
<circle cx='800' cy='282' r='2' fill='#5b6f9f'/>
<polygon points='810,371 802,384 818,384' fill='#5b6f9f'/>
<polyline points='782,343 782,361 838,377' fill='none' stroke='#d9b25f' stroke-width='3'/>
<polyline points='890,374 912,370' fill='none' stroke='#3fd0c9' stroke-width='4'/>
<circle cx='890' cy='374' r='4' fill='#3fd0c9'/>
<text x='1022' y='362' font-size='22' fill='#f6efdc' text-anchor='end'>1</text>
<text x='1032' y='362' font-size='14' fill='#d9b25f' text-anchor='start'>month</text>
<circle cx='800' cy='351' r='2' fill='#5b6f9f'/>
<polygon points='698,443 690,456 706,456' fill='#5b6f9f'/>
<polyline points='558,431 558,449 838,433' fill='none' stroke='#d9b25f' stroke-width='3'/>
<polyline points='890,446 890,470' fill='none' stroke='#f0566a' stroke-width='4'/>
<circle cx='890' cy='446' r='4' fill='#f0566a'/>
<text x='1022' y='434' font-size='22' fill='#f6efdc' text-anchor='end'>9</text>
<text x='1032' y='434' font-size='14' fill='#d9b25f' text-anchor='start'>year</text>
<circle cx='576' cy='433' r='13' fill='#f7c948'/>
<text x='576' y='437' font-size='11' fill='#101c3d' text-anchor='middle'>8</text>
<circle cx='604' cy='432' r='13' fill='#f49a8a'/>
<text x='604' y='436' font-size='11' fill='#101c3d' text-anchor='middle'>9</text>
<circle cx='632' cy='430' r='13' fill='#9ad17b'/>
<text x='632' y='434' font-size='11' fill='#101c3d' text-anchor='middle'>10</text>
<circle cx='660' cy='429' r='13' fill='#9db8ff'/>
<text x='660' y='433' font-size='11' fill='#101c3d' text-anchor='middle'>11</text>
<circle cx='688' cy='427' r='13' fill='#f6efdc'/>
<text x='688' y='431' font-size='11' fill='#101c3d' text-anchor='middle'>12</text>
<circle cx='716' cy='425' r='13' fill='#d9a7e8'/>
<text x='716' y='429' font-size='11' fill='#101c3d' text-anchor='middle'>13</text>
<circle cx='744' cy='424' r='13' fill='#3fd0c9'/>
<text x='744' y='428' font-size='11' fill='#101c3d' text-anchor='middle'>14</text>
<circle cx='772' cy='422' r='13' fill='#f7c948'/>
<text x='772' y='426' font-size='11' fill='#101c3d' text-anchor='middle'>15</text>
<circle cx='800' cy='421' r='13' fill='#9db8ff'/>
<text x='800' y='425' font-size='11' fill='#101c3d' text-anchor='middle'>4</text>
<polygon points='698,515 690,528 706,528' fill='#5b6f9f'/>
<polyline points='558,503 558,521 838,505' fill='none' stroke='#d9b25f' stroke-width='3'/>
<polyline points='890,518 890,542' fill='none' stroke='#f0566a' stroke-width='4'/>
<circle cx='890' cy='518' r='4' fill='#f0566a'/>
<text x='1022' y='506' font-size='22' fill='#f6efdc' text-anchor='end'>0</text>
<text x='1032' y='506' font-size='14' fill='#d9b25f' text-anchor='start'>10-year</text>
<circle cx='576' cy='505' r='2' fill='#5b6f9f'/>
<circle cx='604' cy='504' r='2' fill='#5b6f9f'/>
<circle cx='632' cy='502' r='2' fill='#5b6f9f'/>
<circle cx='660' cy='501' r='2' fill='#5b6f9f'/>
<circle cx='688' cy='499' r='2' fill='#5b6f9f'/>
<circle cx='716' cy='497' r='2' fill='#5b6f9f'/>
<circle cx='744' cy='496' r='2' fill='#5b6f9f'/>
<circle cx='772' cy='494' r='2' fill='#5b6f9f'/>
<circle cx='800' cy='493' r='2' fill='#5b6f9f'/>
<circle cx='78' cy='570' r='13' fill='#f49a8a'/>
<text x='78' y='574' font-size='11' fill='#101c3d' text-anchor='middle'>2</text>
<circle cx='106' cy='570' r='13' fill='#3fd0c9'/>
<text x='106' y='574' font-size='11' fill='#101c3d' text-anchor='middle'>7</text>
<circle cx='134' cy='570' r='13' fill='#f6efdc'/>
<text x='134' y='574' font-size='11' fill='#101c3d' text-anchor='middle'>5</text>
<circle cx='162' cy='570' r='13' fill='#f7c948'/>
<text x='162' y='574' font-size='11' fill='#101c3d' text-anchor='middle'>1</text>
<circle cx='847' cy='372' r='13' fill='#9ad17b'/>
<text x='847' y='376' font-size='11' fill='#101c3d' text-anchor='middle'>3</text>
<circle cx='886' cy='381' r='13' fill='#d9a7e8'/>
<text x='886' y='385' font-size='11' fill='#101c3d' text-anchor='middle'>6</text>
</svg>
