<svg xmlns="http://www.w3.org/2000/svg" viewBox="0 0 4800 3000" font-family="Georgia, serif" text-anchor="middle" fill="#221a1c">
<g id="scenery"><rect width="4800" height="3000" fill="#fbf3df"/>
<text x="820" y="220" font-size="120">Beans for a Turkey</text>
<text x="820" y="330" font-size="62">An errand in the market of Tlatelolco</text>
<g transform="translate(365 655) scale(1.3)"><path d="M100 150v390M600 150v390" stroke="#6b3a1f" stroke-width="20"/>
<path d="M110 50h480l60 110l-37.5 45 -37.5 -45l-37.5 45 -37.5 -45l-37.5 45 -37.5 -45l-37.5 45 -37.5 -45l-37.5 45 -37.5 -45l-37.5 45 -37.5 -45l-37.5 45 -37.5 -45l-37.5 45 -37.5 -45z" fill="#c4283a"/>
<path d="M110 130h30v-34h34v34h32h30v-34h34v34h32h30v-34h34v34h32h30v-34h34v34h32h30v-34h34v34h32" fill="none" stroke="#fbf3df" stroke-width="12"/>
<path d="M140 370q45 -150 90 0z" fill="#6b3a1f" stroke="#6b3a1f" stroke-width="6"/><path d="M250 370q45 -150 90 0z" fill="#c4283a" stroke="#6b3a1f" stroke-width="6"/><path d="M360 370q45 -150 90 0z" fill="#e57a24" stroke="#6b3a1f" stroke-width="6"/><path d="M470 370q45 -150 90 0z" fill="#f2c23e" stroke="#6b3a1f" stroke-width="6"/><path d="M140 485q45 -150 90 0z" fill="#2f8a57" stroke="#6b3a1f" stroke-width="6"/><path d="M250 485q45 -150 90 0z" fill="#3a9fc4" stroke="#6b3a1f" stroke-width="6"/><path d="M360 485q45 -150 90 0z" fill="#221a1c" stroke="#6b3a1f" stroke-width="6"/><path d="M470 485q45 -150 90 0z" fill="#fbf3df" stroke="#6b3a1f" stroke-width="6"/><rect x="60" y="490" width="580" height="56" fill="#f2c23e"/>
<path d="M76 518h560" stroke="#e57a24" stroke-width="20" stroke-dasharray="36 21"/>
<text x="350" y="630" font-size="66">the seller</text></g>
<g transform="translate(480 2050)">
<path d="M-300 30Q-250 140 -230 190C-430 340 -380 560 -180 560H180C380 560 430 340 230 190Q250 140 300 30z" fill="#e57a24"/>
<ellipse rx="305" ry="165" fill="#fbf3df" stroke="#f2c23e" stroke-width="40"/>
<path d="M-232 192Q0 290 232 192M0 240q-80 30 -90 130M0 240q70 40 60 140" fill="none" stroke="#c4283a" stroke-width="22" stroke-linecap="round"/>
<path d="M-240 490h30v-34h34v34h32h30v-34h34v34h32h30v-34h34v34h32h30v-34h34v34h32h30v-34h34v34h32" fill="none" stroke="#fbf3df" stroke-width="12"/>
</g>
<path d="M2160 330h2060v2060h-2060z" fill="none" stroke="#f2c23e" stroke-width="64"/>
<path d="M2160 330h2060v2060h-2060z" fill="none" stroke="#e57a24" stroke-width="28" stroke-dasharray="56 36"/>
<g transform="translate(2190 360) scale(100)"><rect width="20" height="20" fill="#fbf3df"/></g>
<text x="2400" y="2930" font-size="52">The prices are invented. They are not those of the real market of Tlatelolco.</text>
</g>
<g transform="translate(2190 360) scale(100)"><g id="pixels" shape-rendering="crispEdges">
<path fill="#2f8a57" d="M3 3h3v1h-3zM3 4h3v1h-3zM3 5h3v1h-3z"><title>Line 4: Lay it at 5, 5.</title></path>
</g></g>
<g id="unspent" fill="#6b3a1f">
<circle id="u0" cx="480" cy="2050" r="58.0"/>
<circle id="u1" cx="446" cy="2065" r="58.0"/>
<circle id="u2" cx="486" cy="2018" r="58.0"/>
<circle id="u3" cx="528" cy="2081" r="58.0"/>
<circle id="u4" cx="390" cy="2042" r="58.0"/>
<circle id="u5" cx="566" cy="2023" r="58.0"/>
<circle id="u6" cx="451" cy="2104" r="58.0"/>
<circle id="u7" cx="424" cy="1996" r="58.0"/>
<circle id="u8" cx="601" cy="2072" r="58.0"/>
<circle id="u9" cx="353" cy="2076" r="58.0"/>
<circle id="u10" cx="541" cy="1985" r="58.0"/>
<circle id="u11" cx="525" cy="2122" r="58.0"/>
<circle id="u12" cx="343" cy="2010" r="58.0"/>
<circle id="u13" cx="641" cy="2032" r="58.0"/>
<circle id="u14" cx="382" cy="2120" r="58.0"/>
<circle id="u15" cx="457" cy="1962" r="58.0"/>
<circle id="u16" cx="620" cy="2109" r="58.0"/>
<circle id="u17" cx="292" cy="2054" r="58.0"/>
<circle id="u18" cx="617" cy="1982" r="58.0"/>
<circle id="u19" cx="471" cy="2149" r="58.0"/>
<circle id="u20" cx="349" cy="1972" r="58.0"/>
</g>
<text x="1240" y="2110" font-size="130">21</text><text x="1240" y="2190" font-size="66">in the pouch</text><text x="1240" y="2400" font-size="130">9</text><text x="1240" y="2480" font-size="66">on the mat</text>
<text x="2400" y="2800" font-size="92">30 beans brought: 9 on the mat, and 21 in the pouch.</text>
<style>@media (prefers-reduced-motion: reduce) { #motion { display: none } }</style>
<g id="motion"><g id="replay" display="none"><use href="#scenery"/>
<g id="beans" fill="#6b3a1f" stroke-width="14.5">
<circle id="b0" cx="480" cy="2050" r="58.0"/>
<circle id="b1" cx="446" cy="2065" r="58.0"/>
<circle id="b2" cx="486" cy="2018" r="58.0"/>
<circle id="b3" cx="528" cy="2081" r="58.0"/>
<circle id="b4" cx="390" cy="2042" r="58.0"/>
<circle id="b5" cx="566" cy="2023" r="58.0"/>
<circle id="b6" cx="451" cy="2104" r="58.0"/>
<circle id="b7" cx="424" cy="1996" r="58.0"/>
<circle id="b8" cx="601" cy="2072" r="58.0"/>
<circle id="b9" cx="353" cy="2076" r="58.0"/>
<circle id="b10" cx="541" cy="1985" r="58.0"/>
<circle id="b11" cx="525" cy="2122" r="58.0"/>
<circle id="b12" cx="343" cy="2010" r="58.0"/>
<circle id="b13" cx="641" cy="2032" r="58.0"/>
<circle id="b14" cx="382" cy="2120" r="58.0"/>
<circle id="b15" cx="457" cy="1962" r="58.0"/>
<circle id="b16" cx="620" cy="2109" r="58.0"/>
<circle id="b17" cx="292" cy="2054" r="58.0"/>
<circle id="b18" cx="617" cy="1982" r="58.0"/>
<circle id="b19" cx="471" cy="2149" r="58.0"/>
<circle id="b20" cx="349" cy="1972" r="58.0"/>
<circle id="b21" cx="687" cy="2064" r="58.0"/>
<circle id="b22" cx="304" cy="2111" r="58.0"/>
<circle id="b23" cx="528" cy="1943" r="58.0"/>
<circle id="b24" cx="591" cy="2147" r="58.0"/>
<circle id="b25" cx="263" cy="2015" r="58.0"/>
<circle id="b26" cx="691" cy="2001" r="58.0"/>
<circle id="b27" cx="388" cy="2159" r="58.0"/>
<circle id="b28" cx="398" cy="1936" r="58.0"/>
<circle id="b29" cx="698" cy="2107" r="58.0"/>
</g>
<g display="none"><text x="2400" y="2800" font-size="92">Bring 30 beans.</text><text x="1240" y="2110" font-size="130">30</text><text x="1240" y="2190" font-size="66">in the pouch</text><text x="1240" y="2400" font-size="130">0</text><text x="1240" y="2480" font-size="66">on the mat</text><set attributeName="display" to="inline" begin="0ms" dur="1300ms"/></g>
<g display="none"><text x="2400" y="2800" font-size="92">Unroll a mat 20 wide and 20 tall.</text><text x="1240" y="2110" font-size="130">30</text><text x="1240" y="2190" font-size="66">in the pouch</text><text x="1240" y="2400" font-size="130">0</text><text x="1240" y="2480" font-size="66">on the mat</text><set attributeName="display" to="inline" begin="1300ms" dur="1300ms"/></g>
<animateMotion href="#b29" begin="2600ms" dur="450ms" path="M0 0q-296 -1198 165 -841" fill="freeze"/>
<set href="#b29" begin="3050ms" attributeName="fill" to="#2f8a57"/>
<animateMotion href="#b29" begin="3050ms" dur="450ms" path="M165 -841q296 -357 -165 841" fill="freeze"/>
<animateMotion href="#b28" begin="2610ms" dur="450ms" path="M0 0q-93 -974 417 -670" fill="freeze"/>
<set href="#b28" begin="3060ms" attributeName="fill" to="#2f8a57"/>
<animateMotion href="#b28" begin="3060ms" dur="450ms" path="M417 -670q93 -304 -417 670" fill="freeze"/>
<animateMotion href="#b27" begin="2620ms" dur="450ms" path="M0 0q-212 -1384 379 -893" fill="freeze"/>
<set href="#b27" begin="3070ms" attributeName="fill" to="#2f8a57"/>
<animateMotion href="#b27" begin="3070ms" dur="450ms" path="M379 -893q212 -491 -379 893" fill="freeze"/>
<animateMotion href="#b26" begin="2630ms" dur="450ms" path="M0 0q-317 -1173 28 -735" fill="freeze"/>
<set href="#b26" begin="3080ms" attributeName="fill" to="#2f8a57"/>
<animateMotion href="#b26" begin="3080ms" dur="450ms" path="M28 -735q317 -438 -28 735" fill="freeze"/>
<animateMotion href="#b25" begin="2640ms" dur="450ms" path="M0 0q-29 -1134 616 -749" fill="freeze"/>
<set href="#b25" begin="3090ms" attributeName="fill" to="#2f8a57"/>
<animateMotion href="#b25" begin="3090ms" dur="450ms" path="M616 -749q29 -385 -616 749" fill="freeze"/>
<animateMotion href="#b24" begin="2650ms" dur="450ms" path="M0 0q-277 -1213 239 -881" fill="freeze"/>
<set href="#b24" begin="3100ms" attributeName="fill" to="#2f8a57"/>
<animateMotion href="#b24" begin="3100ms" dur="450ms" path="M239 -881q277 -332 -239 881" fill="freeze"/>
<animateMotion href="#b23" begin="2660ms" dur="450ms" path="M0 0q-178 -956 254 -677" fill="freeze"/>
<set href="#b23" begin="3110ms" attributeName="fill" to="#2f8a57"/>
<animateMotion href="#b23" begin="3110ms" dur="450ms" path="M254 -677q178 -279 -254 677" fill="freeze"/>
<animateMotion href="#b22" begin="2670ms" dur="450ms" path="M0 0q-165 -1311 430 -845" fill="freeze"/>
<set href="#b22" begin="3120ms" attributeName="fill" to="#2f8a57"/>
<animateMotion href="#b22" begin="3120ms" dur="450ms" path="M430 -845q165 -466 -430 845" fill="freeze"/>
<animateMotion href="#b21" begin="2680ms" dur="450ms" path="M0 0q-256 -1211 207 -798" fill="freeze"/>
<set href="#b21" begin="3130ms" attributeName="fill" to="#2f8a57"/>
<animateMotion href="#b21" begin="3130ms" dur="450ms" path="M207 -798q256 -413 -207 798" fill="freeze"/>
<g display="none"><text x="2400" y="2800" font-size="92">Trade 9 beans for a green square.</text><text x="1240" y="2110" font-size="130">30</text><text x="1240" y="2190" font-size="66">in the pouch</text><text x="1240" y="2400" font-size="130">0</text><text x="1240" y="2480" font-size="66">on the mat</text><set attributeName="display" to="inline" begin="2600ms" dur="1130ms"/></g>
<animateMotion href="#b29" begin="3730ms" dur="450ms" path="M0 0q387 -1654 1942 -1297" fill="freeze"/>
<animateMotion href="#b28" begin="3740ms" dur="450ms" path="M0 0q659 -1330 2242 -1026" fill="freeze"/>
<animateMotion href="#b27" begin="3750ms" dur="450ms" path="M0 0q514 -1740 2152 -1249" fill="freeze"/>
<animateMotion href="#b26" begin="3760ms" dur="450ms" path="M0 0q534 -1529 2049 -1091" fill="freeze"/>
<animateMotion href="#b25" begin="3770ms" dur="450ms" path="M0 0q596 -1590 2277 -1205" fill="freeze"/>
<animateMotion href="#b24" begin="3780ms" dur="450ms" path="M0 0q473 -1669 2149 -1337" fill="freeze"/>
<animateMotion href="#b23" begin="3790ms" dur="450ms" path="M0 0q501 -1512 2112 -1233" fill="freeze"/>
<animateMotion href="#b22" begin="3800ms" dur="450ms" path="M0 0q488 -1867 2236 -1401" fill="freeze"/>
<animateMotion href="#b21" begin="3810ms" dur="450ms" path="M0 0q417 -1767 2053 -1354" fill="freeze"/>
<g display="none"><text x="2400" y="2800" font-size="92">Lay it at 5, 5.</text><text x="1240" y="2110" font-size="130">30</text><text x="1240" y="2190" font-size="66">in the pouch</text><text x="1240" y="2400" font-size="130">0</text><text x="1240" y="2480" font-size="66">on the mat</text><set attributeName="display" to="inline" begin="3730ms" dur="680ms"/></g>
<set attributeName="display" to="inline" dur="4410ms"/>
</g></g>
</svg>
