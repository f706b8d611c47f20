<svg xmlns="http://www.w3.org/2000/svg" width="528" height="440" font-family="sans-serif" font-size="13">
<rect width="528" height="440" fill="white"/>
<g transform="translate(108 22)">
<path d='M0 176l6 0M0 176l0 11M12 176l6 0M12 176l-6 0M24 176l6 0M24 176l-6 0M36 176l6 0M36 176l-6 0M48 176l6 0M48 176l-6 0M60 176l0 -11M60 176l6 0M60 176l-6 0M72 176l6 0M72 176l-6 0M84 176l6 0M84 176l-6 0M96 176l6 0M96 176l-6 0M108 176l6 0M108 176l-6 0M120 176l0 11M120 176l-6 0M240 176l0 -11M240 176l0 11M360 176l0 -5M360 176l0 5' stroke='black' stroke-width='1.5' stroke-linecap='square'/>
<path d='M0 198l0 -11M0 198l0 11M120 198l0 -11M120 198l0 11M240 198l0 -11M240 198l0 11M360 198l0 -5M360 198l0 5' stroke='black' stroke-width='1.5' stroke-linecap='square'/>
<path d='M0 220l0 -11M120 220l0 -11M180 220l0 11M240 220l0 -11M360 220l0 -5' stroke='black' stroke-width='1.5' stroke-linecap='square'/>
<path d='M120 22l6 0M132 22l6 0M132 22l-6 0M144 22l6 0M144 22l-6 0M156 22l6 0M156 22l-6 0M168 22l6 0M168 22l-6 0M180 22l6 0M180 22l0 11M180 22l-6 0M192 22l6 0M192 22l-6 0M204 22l6 0M204 22l-6 0M216 22l6 0M216 22l-6 0M228 22l6 0M228 22l-6 0M240 22l-6 0' stroke='black' stroke-width='1.5' stroke-linecap='square'/>
<path d='M0 110l6 0M12 110l6 0M12 110l-6 0M24 110l6 0M24 110l-6 0M36 110l6 0M36 110l-6 0M48 110l6 0M48 110l-6 0M60 110l6 0M60 110l0 11M60 110l-6 0M72 110l6 0M72 110l-6 0M84 110l6 0M84 110l-6 0M96 110l6 0M96 110l-6 0M108 110l6 0M108 110l-6 0M120 110l0 -11M120 110l-6 0M240 110l0 -11M240 110l6 0M252 110l6 0M252 110l-6 0M264 110l6 0M264 110l-6 0M276 110l6 0M276 110l-6 0M288 110l6 0M288 110l-6 0M300 110l6 0M300 110l0 11M300 110l-6 0M312 110l6 0M312 110l-6 0M324 110l6 0M324 110l-6 0M336 110l6 0M336 110l-6 0M348 110l6 0M348 110l-6 0M360 110l-6 0' stroke='black' stroke-width='1.5' stroke-linecap='square'/>
<path d='M180 44l0 -11M180 44l0 11' stroke='black' stroke-width='1.5' stroke-linecap='square'/>
<path d='M180 66l0 -11M180 66l6 0M180 66l-6 0M120 66l6 0M120 66l0 11M132 66l6 0M132 66l-6 0M144 66l6 0M144 66l-6 0M156 66l6 0M156 66l-6 0M168 66l6 0M168 66l-6 0M192 66l6 0M192 66l-6 0M204 66l6 0M204 66l-6 0M216 66l6 0M216 66l-6 0M228 66l6 0M228 66l-6 0M240 66l0 11M240 66l-6 0' stroke='black' stroke-width='1.5' stroke-linecap='square'/>
<path d='M120 88l0 -11M120 88l0 11M240 88l0 -11M240 88l0 11' stroke='black' stroke-width='1.5' stroke-linecap='square'/>
<path d='M60 132l0 -11M60 132l0 11M300 132l0 -11M300 132l0 11' stroke='black' stroke-width='1.5' stroke-linecap='square'/>
<path d='M60 154l0 -11M60 154l0 11M300 154l0 -11M300 154l3 0M300 154l-6 0M240 154l6 0M240 154l0 11M252 154l6 0M252 154l-6 0M264 154l6 0M264 154l-6 0M276 154l6 0M276 154l-6 0M288 154l6 0M288 154l-6 0M312 154l3 0M312 154l-3 0M324 154l3 0M324 154l-3 0M336 154l3 0M336 154l-3 0M348 154l3 0M348 154l-3 0M360 154l0 5M360 154l-3 0' stroke='black' stroke-width='1.5' stroke-linecap='square'/>
<path d='M180 242l0 -11M180 242l0 11' stroke='black' stroke-width='1.5' stroke-linecap='square'/>
<path d='M180 264l0 -11M180 264l6 0M180 264l-6 0M120 264l6 0M120 264l0 11M132 264l6 0M132 264l-6 0M144 264l6 0M144 264l-6 0M156 264l6 0M156 264l-6 0M168 264l6 0M168 264l-6 0M192 264l6 0M192 264l-6 0M204 264l6 0M204 264l-6 0M216 264l6 0M216 264l-6 0M228 264l6 0M228 264l-6 0M240 264l0 11M240 264l-6 0' stroke='black' stroke-width='1.5' stroke-linecap='square'/>
<path d='M120 286l0 -11M120 286l0 11M240 286l0 -11M240 286l0 11' stroke='black' stroke-width='1.5' stroke-linecap='square'/>
<path d='M120 308l0 -11M240 308l0 -11' stroke='black' stroke-width='1.5' stroke-linecap='square'/>
<path d='M120 220l6 0M132 220l6 0M132 220l-6 0M144 220l6 0M144 220l-6 0M156 220l6 0M156 220l-6 0M168 220l6 0M168 220l-6 0M180 220l6 0M180 220l-6 0M192 220l6 0M192 220l-6 0M204 220l6 0M204 220l-6 0M216 220l6 0M216 220l-6 0M228 220l6 0M228 220l-6 0M240 220l-6 0' stroke='black' stroke-width='6' stroke-linecap='square'/>
<path d='M120 220l6 0M132 220l6 0M132 220l-6 0M144 220l6 0M144 220l-6 0M156 220l6 0M156 220l-6 0M168 220l6 0M168 220l-6 0M180 220l6 0M180 220l-6 0M192 220l6 0M192 220l-6 0M204 220l6 0M204 220l-6 0M216 220l6 0M216 220l-6 0M228 220l6 0M228 220l-6 0M240 220l-6 0' stroke='white' stroke-width='3' stroke-linecap='square'/>
<rect x='53' y='166' width='14' height='12' fill='white'/><path d='M52 176l8 -11l8 11z' fill='none' stroke='black' stroke-width='1.5'/>
<rect x="102" y="34" width="36" height="20" fill="white"/>
<path d="M111 13h18v18h-18z" fill="white" stroke="black" stroke-width="1.5"/>
<path d="" fill="none" stroke="black" stroke-width="1.5"/>
<text x="127" y="6" font-size="11" fill="#555">1</text>
<text x="120" y="49" text-anchor="middle">Arthur</text>
<rect x="222" y="34" width="36" height="20" fill="white"/>
<path d="M230 22a10 10 0 0 0 20 0a10 10 0 0 0 -20 0" fill="white" stroke="black" stroke-width="1.5"/>
<path d="" fill="none" stroke="black" stroke-width="1.5"/>
<text x="247" y="6" font-size="11" fill="#555">2</text>
<text x="240" y="49" text-anchor="middle">Beryl</text>
<rect x="-18" y="122" width="36" height="20" fill="white"/>
<path d="M-10 110a10 10 0 0 0 20 0a10 10 0 0 0 -20 0" fill="white" stroke="black" stroke-width="1.5"/>
<path d="" fill="none" stroke="black" stroke-width="1.5"/>
<text x="7" y="94" font-size="11" fill="#555">1</text>
<text x="0" y="137" text-anchor="middle">Hana</text>
<rect x="102" y="122" width="36" height="20" fill="white"/>
<path d="M111 101h18v18h-18z" fill="white" stroke="black" stroke-width="1.5"/>
<path d="" fill="none" stroke="black" stroke-width="1.5"/>
<text x="127" y="94" font-size="11" fill="#555">2</text>
<text x="120" y="137" text-anchor="middle">Colin</text>
<rect x="222" y="122" width="36" height="20" fill="white"/>
<path d="M230 110a10 10 0 0 0 20 0a10 10 0 0 0 -20 0" fill="white" stroke="black" stroke-width="1.5"/>
<path d="" fill="none" stroke="black" stroke-width="1.5"/>
<text x="247" y="94" font-size="11" fill="#555">3</text>
<text x="240" y="137" text-anchor="middle">Daisy</text>
<rect x="342" y="122" width="36" height="20" fill="white"/>
<path d="M351 101h18v18h-18z" fill="white" stroke="black" stroke-width="1.5"/>
<path d="" fill="none" stroke="black" stroke-width="1.5"/>
<text x="367" y="94" font-size="11" fill="#555">4</text>
<text x="360" y="137" text-anchor="middle">Omar</text>
<rect x="-18" y="232" width="36" height="20" fill="white"/>
<path d="M-9 211h18v18h-18z" fill="white" stroke="black" stroke-width="1.5"/>
<path d="" fill="none" stroke="black" stroke-width="1.5"/>
<text x="7" y="204" font-size="11" fill="#555">1</text>
<text x="0" y="247" text-anchor="middle">Emil</text>
<rect x="102" y="232" width="36" height="20" fill="white"/>
<path d="M111 211h18v18h-18z" fill="white" stroke="black" stroke-width="1.5"/>
<path d="" fill="none" stroke="black" stroke-width="1.5"/>
<text x="127" y="204" font-size="11" fill="#555">2</text>
<text x="120" y="247" text-anchor="middle">Finn</text>
<rect x="222" y="232" width="36" height="20" fill="white"/>
<path d="M230 220a10 10 0 0 0 20 0a10 10 0 0 0 -20 0" fill="white" stroke="black" stroke-width="1.5"/>
<path d="" fill="none" stroke="black" stroke-width="1.5"/>
<text x="247" y="204" font-size="11" fill="#555">3</text>
<text x="240" y="247" text-anchor="middle">Gita</text>
<rect x="342" y="232" width="36" height="20" fill="white"/>
<path d="M350 220a10 10 0 0 0 20 0a10 10 0 0 0 -20 0" fill="white" stroke="black" stroke-width="1.5"/>
<path d="M349 207h-5v26h5M371 207h5v26h-5" fill="none" stroke="black" stroke-width="1.5"/>
<text x="367" y="204" font-size="11" fill="#555">4</text>
<text x="360" y="247" text-anchor="middle">Ivy</text>
<rect x="102" y="320" width="36" height="20" fill="white"/>
<path d="M110 308a10 10 0 0 0 20 0a10 10 0 0 0 -20 0" fill="white" stroke="black" stroke-width="1.5"/>
<path d="" fill="none" stroke="black" stroke-width="1.5"/>
<text x="127" y="292" font-size="11" fill="#555">1</text>
<text x="120" y="335" text-anchor="middle">Jade</text>
<rect x="222" y="320" width="36" height="20" fill="white"/>
<path d="M231 299h18v18h-18z" fill="white" stroke="black" stroke-width="1.5"/>
<path d="" fill="none" stroke="black" stroke-width="1.5"/>
<text x="247" y="292" font-size="11" fill="#555">2</text>
<text x="240" y="335" text-anchor="middle">Kofi</text>
<text x='-60' y='28' text-anchor='end' font-size='17' font-weight='bold'>I</text>
<text x='-60' y='116' text-anchor='end' font-size='17' font-weight='bold'>II</text>
<text x='-60' y='226' text-anchor='end' font-size='17' font-weight='bold'>III</text>
<text x='-60' y='314' text-anchor='end' font-size='17' font-weight='bold'>IV</text>
<text x='-96' y='374' xml:space='preserve' fill='#555'>□ male   ○ female   ◇ sex unknown   [ ] adopted   ╌╌ adoption</text>
<text x='-96' y='396' xml:space='preserve' fill='#555'>══ partners related by birth   ∧ twins   △ identical twins</text>
</g>
</svg>
