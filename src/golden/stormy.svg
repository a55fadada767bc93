<svg xmlns="http://www.w3.org/2000/svg" width="148mm" height="210mm" viewBox="0 0 740 1050" font-family="'Trebuchet MS', Helvetica, Arial, sans-serif" fill="#23324a">
<title>Untangle the Kite Strings</title>
<rect width="740" height="1050" fill="#e6f3fc"/>
<path d="M8 250a10 10 0 0 1 5-19a15 15 0 0 1 28-4a12 12 0 0 1 8 23Z" fill="#fff"/><path d="M680 160a10 10 0 0 1 5-19a15 15 0 0 1 28-4a12 12 0 0 1 8 23Z" fill="#fff"/><path d="M684 440a10 10 0 0 1 5-19a15 15 0 0 1 28-4a12 12 0 0 1 8 23Z" fill="#fff"/><path d="M4 590a10 10 0 0 1 5-19a15 15 0 0 1 28-4a12 12 0 0 1 8 23Z" fill="#fff"/><path d="M680 700a10 10 0 0 1 5-19a15 15 0 0 1 28-4a12 12 0 0 1 8 23Z" fill="#fff"/>
<path d="M0 905Q150 850 370 900T740 880V1050H0Z" fill="#d9edc6"/>
<path d="M0 975Q220 1010 440 975T740 960V1050H0Z" fill="#c5e2ab"/>
<path transform="translate(28 8) rotate(9)" d="M-13 0H13L0 25Z" fill="#d7352f"/><path transform="translate(66 13) rotate(8)" d="M-13 0H13L0 25Z" fill="#2565c9"/><path transform="translate(104 17) rotate(7)" d="M-13 0H13L0 25Z" fill="#ee7c15"/><path transform="translate(142 21) rotate(6)" d="M-13 0H13L0 25Z" fill="#2e9440"/><path transform="translate(180 24) rotate(5)" d="M-13 0H13L0 25Z" fill="#8544c2"/><path transform="translate(218 26) rotate(4)" d="M-13 0H13L0 25Z" fill="#f0c419"/><path transform="translate(256 28) rotate(3)" d="M-13 0H13L0 25Z" fill="#ec66ad"/><path transform="translate(294 29) rotate(2)" d="M-13 0H13L0 25Z" fill="#12a9b0"/><path transform="translate(332 30) rotate(1)" d="M-13 0H13L0 25Z" fill="#6f5a4b"/><path transform="translate(370 30) rotate(0)" d="M-13 0H13L0 25Z" fill="#d7352f"/><path transform="translate(408 30) rotate(-1)" d="M-13 0H13L0 25Z" fill="#2565c9"/><path transform="translate(446 29) rotate(-2)" d="M-13 0H13L0 25Z" fill="#ee7c15"/><path transform="translate(484 28) rotate(-3)" d="M-13 0H13L0 25Z" fill="#2e9440"/><path transform="translate(522 26) rotate(-4)" d="M-13 0H13L0 25Z" fill="#8544c2"/><path transform="translate(560 24) rotate(-5)" d="M-13 0H13L0 25Z" fill="#f0c419"/><path transform="translate(598 21) rotate(-6)" d="M-13 0H13L0 25Z" fill="#ec66ad"/><path transform="translate(636 17) rotate(-7)" d="M-13 0H13L0 25Z" fill="#12a9b0"/><path transform="translate(674 13) rotate(-8)" d="M-13 0H13L0 25Z" fill="#6f5a4b"/><path transform="translate(712 8) rotate(-9)" d="M-13 0H13L0 25Z" fill="#d7352f"/>
<path d="M0 4Q370 56 740 4" fill="none" stroke="#23324a" stroke-width="1.5"/>
<text x="370" y="98" font-size="42" font-weight="bold" text-anchor="middle">Untangle the Kite Strings</text>
<text x="370" y="128" font-size="16" text-anchor="middle">Join each kite to its flyer with a string that goes up, down, left and right.</text>
<text x="370" y="149" font-size="16" text-anchor="middle">Strings never cross, and every square holds exactly one.</text>
<g id="puzzle" transform="translate(70 168)"><rect width="600" height="600" rx="4" fill="#fff"/>
<g class="grid" transform="scale(0.60000)">
<path d="M100 0V1000M0 100H1000M200 0V1000M0 200H1000M300 0V1000M0 300H1000M400 0V1000M0 400H1000M500 0V1000M0 500H1000M600 0V1000M0 600H1000M700 0V1000M0 700H1000M800 0V1000M0 800H1000M900 0V1000M0 900H1000" fill="none" stroke="#9fb6cf" stroke-width="2"/>
<g class="kite" transform="translate(850,250)">
<rect x="-46" y="-46" width="92" height="92" rx="14" fill="#fbdcd9"/>
<g fill="#d7352f" stroke="#23324a" stroke-width="2" stroke-linejoin="round" stroke-linecap="round">
<g transform="rotate(14 0 -6)"><path d="M0 24Q-8 34 2 38T24 34" fill="none"/>
<path d="M-3 33L-10 29V38ZM-3 33L4 28V36ZM14 38L9 32L8 41ZM14 38L18 32L21 40Z" stroke-width="1"/>
<path d="M0-42L28-10L0 25L-28-10Z"/>
<path d="M0-42V-10H28ZM0 25V-10H-28Z" fill="#fff" fill-opacity=".4" stroke-width="1"/></g>
<circle cy="-6" r="13.5" fill="#fff" stroke="none"/>
<text y="2" font-size="22" font-weight="bold" text-anchor="middle" fill="#23324a" stroke="none">A</text>
</g>
</g><g class="flyer" transform="translate(950,750)">
<rect x="-46" y="-46" width="92" height="92" rx="14" fill="#fbdcd9"/>
<g fill="#d7352f" stroke="#23324a" stroke-width="2" stroke-linejoin="round" stroke-linecap="round">
<path d="M-7 26L-10 41H-16M7 26L10 41H16" fill="none" stroke-width="5"/>
<path d="M-12-3L-25 7L-18 16M12-3L25-8L30-21" fill="none" stroke-width="4.5"/>
<path d="M30-25Q31-36 40-41" fill="none" stroke-width="1.5"/>
<circle cx="30" cy="-24" r="6"/><circle cx="30" cy="-24" r="1.5" fill="#fff" stroke="none"/>
<path d="M-11-9H11Q15-9 16-3L19 28H-19L-16-3Q-15-9-11-9Z"/>
<circle cy="-22" r="13" fill="#f3c9a5"/>
<path d="M-13-26A13 13 0 0 1 13-28L20-28Z"/>
<path d="M-3-21v.5M6-22v.5M-2-15.5Q2-12.5 6-16" fill="none"/>
<circle cy="10" r="13.5" fill="#fff" stroke="none"/>
<text y="18" font-size="22" font-weight="bold" text-anchor="middle" fill="#23324a" stroke="none">A</text>
</g>
</g><g class="kite" transform="translate(550,350)">
<rect x="-46" y="-46" width="92" height="92" rx="14" fill="#d6e4fa"/>
<g fill="#2565c9" stroke="#23324a" stroke-width="2" stroke-linejoin="round" stroke-linecap="round">
<g transform="rotate(14 0 -6)"><path d="M-23-30V28M0-22V38M23-30V28" fill="none"/>
<path d="M-23-32L0-40L23-32V-2L0 9L-23-2Z"/>
<path d="M-23 15L0 24L23 15V30L0 39L-23 30Z"/>
<path d="M-23-32L0-40L23-32L0-24ZM0 24L23 15V30L0 39Z" fill="#fff" fill-opacity=".4" stroke-width="1"/></g>
<circle cy="-6" r="13.5" fill="#fff" stroke="none"/>
<text y="2" font-size="22" font-weight="bold" text-anchor="middle" fill="#23324a" stroke="none">B</text>
</g>
</g><g class="flyer" transform="translate(150,750)">
<rect x="-46" y="-46" width="92" height="92" rx="14" fill="#d6e4fa"/>
<g fill="#2565c9" stroke="#23324a" stroke-width="2" stroke-linejoin="round" stroke-linecap="round">
<path d="M-7 26L-10 41H-16M7 26L10 41H16" fill="none" stroke-width="5"/>
<path d="M-12-3L-25 7L-18 16M12-3L25-8L30-21" fill="none" stroke-width="4.5"/>
<path d="M30-25Q31-36 40-41" fill="none" stroke-width="1.5"/>
<circle cx="30" cy="-24" r="6"/><circle cx="30" cy="-24" r="1.5" fill="#fff" stroke="none"/>
<path d="M-11-9H11Q15-9 16-3L19 28H-19L-16-3Q-15-9-11-9Z"/>
<circle cy="-22" r="13" fill="#a86f46"/>
<path d="M-13-26A13 13 0 0 1 13-28L20-28Z"/>
<path d="M-3-21v.5M6-22v.5M-2-15.5Q2-12.5 6-16" fill="none"/>
<circle cy="10" r="13.5" fill="#fff" stroke="none"/>
<text y="18" font-size="22" font-weight="bold" text-anchor="middle" fill="#23324a" stroke="none">B</text>
</g>
</g><g class="kite" transform="translate(650,350)">
<rect x="-46" y="-46" width="92" height="92" rx="14" fill="#fde4c9"/>
<g fill="#ee7c15" stroke="#23324a" stroke-width="2" stroke-linejoin="round" stroke-linecap="round">
<g transform="rotate(14 0 -6)"><path d="M17-6L40-25Q34-6 43 12ZM-10-23L6-36L11-18ZM-6 11L10 25L12 5Z"/>
<path d="M-41-11Q-8-42 27-6Q-8 30-41-1Z"/>
<path d="M-17-24Q-22-6-17 12M14-14Q19-6 14 2" fill="none" stroke="#fff"/>
<circle cx="-28" cy="-9" r="4" fill="#fff" stroke-width="1"/><path d="M-28-9h.1" stroke-width="3"/>
<path d="M41 11Q44 28 28 28T8 38" fill="none"/></g>
<circle cy="-6" r="13.5" fill="#fff" stroke="none"/>
<text y="2" font-size="22" font-weight="bold" text-anchor="middle" fill="#23324a" stroke="none">C</text>
</g>
</g><g class="flyer" transform="translate(650,750)">
<rect x="-46" y="-46" width="92" height="92" rx="14" fill="#fde4c9"/>
<g fill="#ee7c15" stroke="#23324a" stroke-width="2" stroke-linejoin="round" stroke-linecap="round">
<path d="M-7 26L-10 41H-16M7 26L10 41H16" fill="none" stroke-width="5"/>
<path d="M-12-3L-25 7L-18 16M12-3L25-8L30-21" fill="none" stroke-width="4.5"/>
<path d="M30-25Q31-36 40-41" fill="none" stroke-width="1.5"/>
<circle cx="30" cy="-24" r="6"/><circle cx="30" cy="-24" r="1.5" fill="#fff" stroke="none"/>
<path d="M-11-9H11Q15-9 16-3L19 28H-19L-16-3Q-15-9-11-9Z"/>
<circle cy="-22" r="13" fill="#dda679"/>
<path d="M-13-26A13 13 0 0 1 13-28L20-28Z"/>
<path d="M-3-21v.5M6-22v.5M-2-15.5Q2-12.5 6-16" fill="none"/>
<circle cy="10" r="13.5" fill="#fff" stroke="none"/>
<text y="18" font-size="22" font-weight="bold" text-anchor="middle" fill="#23324a" stroke="none">C</text>
</g>
</g><g class="kite" transform="translate(450,550)">
<rect x="-46" y="-46" width="92" height="92" rx="14" fill="#d7f0d6"/>
<g fill="#2e9440" stroke="#23324a" stroke-width="2" stroke-linejoin="round" stroke-linecap="round">
<g transform="rotate(14 0 -6)"><path d="M0 14Q-8 24 0 30T0 42M-14 14Q-20 24-13 30M14 14Q8 24 15 30" fill="none"/>
<path d="M0-40L39 17L0 13L-39 17Z"/>
<path d="M-23-6L-19 15L-39 17ZM23-6L19 15L39 17Z" fill="#fff" fill-opacity=".4" stroke-width="1"/></g>
<circle cy="-6" r="13.5" fill="#fff" stroke="none"/>
<text y="2" font-size="22" font-weight="bold" text-anchor="middle" fill="#23324a" stroke="none">D</text>
</g>
</g><g class="flyer" transform="translate(250,750)">
<rect x="-46" y="-46" width="92" height="92" rx="14" fill="#d7f0d6"/>
<g fill="#2e9440" stroke="#23324a" stroke-width="2" stroke-linejoin="round" stroke-linecap="round">
<path d="M-7 26L-10 41H-16M7 26L10 41H16" fill="none" stroke-width="5"/>
<path d="M-12-3L-25 7L-18 16M12-3L25-8L30-21" fill="none" stroke-width="4.5"/>
<path d="M30-25Q31-36 40-41" fill="none" stroke-width="1.5"/>
<circle cx="30" cy="-24" r="6"/><circle cx="30" cy="-24" r="1.5" fill="#fff" stroke="none"/>
<path d="M-11-9H11Q15-9 16-3L19 28H-19L-16-3Q-15-9-11-9Z"/>
<circle cy="-22" r="13" fill="#c08a5c"/>
<path d="M-13-26A13 13 0 0 1 13-28L20-28Z"/>
<path d="M-3-21v.5M6-22v.5M-2-15.5Q2-12.5 6-16" fill="none"/>
<circle cy="10" r="13.5" fill="#fff" stroke="none"/>
<text y="18" font-size="22" font-weight="bold" text-anchor="middle" fill="#23324a" stroke="none">D</text>
</g>
</g><g class="kite" transform="translate(450,350)">
<rect x="-46" y="-46" width="92" height="92" rx="14" fill="#e9dbf7"/>
<g fill="#8544c2" stroke="#23324a" stroke-width="2" stroke-linejoin="round" stroke-linecap="round">
<g transform="rotate(14 0 -6)"><path d="M-1-22Q-3-34-10-39M1-22Q3-34 10-39M-20 26Q-26 34-18 42M20 26Q26 30 24 36" fill="none"/>
<path d="M0-6C-46-6-34 46-6 20ZM0-6C46-6 34 46 6 20Z"/>
<path d="M0-8C-22-52-62-24-26 3ZM0-8C22-52 62-24 26 3Z"/>
<path d="M0-22V20" stroke-width="6"/>
<path d="M-27-17h.1M27-17h.1M-19 15h.1M19 15h.1" stroke="#fff" stroke-width="8"/></g>
<circle cy="-6" r="13.5" fill="#fff" stroke="none"/>
<text y="2" font-size="22" font-weight="bold" text-anchor="middle" fill="#23324a" stroke="none">E</text>
</g>
</g><g class="flyer" transform="translate(750,450)">
<rect x="-46" y="-46" width="92" height="92" rx="14" fill="#e9dbf7"/>
<g fill="#8544c2" stroke="#23324a" stroke-width="2" stroke-linejoin="round" stroke-linecap="round">
<path d="M-7 26L-10 41H-16M7 26L10 41H16" fill="none" stroke-width="5"/>
<path d="M-12-3L-25 7L-18 16M12-3L25-8L30-21" fill="none" stroke-width="4.5"/>
<path d="M30-25Q31-36 40-41" fill="none" stroke-width="1.5"/>
<circle cx="30" cy="-24" r="6"/><circle cx="30" cy="-24" r="1.5" fill="#fff" stroke="none"/>
<path d="M-11-9H11Q15-9 16-3L19 28H-19L-16-3Q-15-9-11-9Z"/>
<circle cy="-22" r="13" fill="#8a5836"/>
<path d="M-13-26A13 13 0 0 1 13-28L20-28Z"/>
<path d="M-3-21v.5M6-22v.5M-2-15.5Q2-12.5 6-16" fill="none"/>
<circle cy="10" r="13.5" fill="#fff" stroke="none"/>
<text y="18" font-size="22" font-weight="bold" text-anchor="middle" fill="#23324a" stroke="none">E</text>
</g>
</g><g class="kite" transform="translate(650,250)">
<rect x="-46" y="-46" width="92" height="92" rx="14" fill="#fcf3c4"/>
<g fill="#f0c419" stroke="#23324a" stroke-width="2" stroke-linejoin="round" stroke-linecap="round">
<g transform="rotate(14 0 -6)"><path d="M0 12Q-8 24 0 30T2 42" fill="none"/>
<path d="M0-43L11-21L36-18L18 0L22 25L0 13L-22 25L-18 0L-36-18L-11-21Z"/>
<path d="M0-6V-43L11-21ZM0-6L36-18L18 0ZM0-6L22 25L0 13ZM0-6L-22 25L-18 0ZM0-6L-36-18L-11-21Z" fill="#fff" fill-opacity=".5" stroke="none"/></g>
<circle cy="-6" r="13.5" fill="#fff" stroke="none"/>
<text y="2" font-size="22" font-weight="bold" text-anchor="middle" fill="#23324a" stroke="none">F</text>
</g>
</g><g class="flyer" transform="translate(350,350)">
<rect x="-46" y="-46" width="92" height="92" rx="14" fill="#fcf3c4"/>
<g fill="#f0c419" stroke="#23324a" stroke-width="2" stroke-linejoin="round" stroke-linecap="round">
<path d="M-7 26L-10 41H-16M7 26L10 41H16" fill="none" stroke-width="5"/>
<path d="M-12-3L-25 7L-18 16M12-3L25-8L30-21" fill="none" stroke-width="4.5"/>
<path d="M30-25Q31-36 40-41" fill="none" stroke-width="1.5"/>
<circle cx="30" cy="-24" r="6"/><circle cx="30" cy="-24" r="1.5" fill="#fff" stroke="none"/>
<path d="M-11-9H11Q15-9 16-3L19 28H-19L-16-3Q-15-9-11-9Z"/>
<circle cy="-22" r="13" fill="#f7d8bd"/>
<path d="M-13-26A13 13 0 0 1 13-28L20-28Z"/>
<path d="M-3-21v.5M6-22v.5M-2-15.5Q2-12.5 6-16" fill="none"/>
<circle cy="10" r="13.5" fill="#fff" stroke="none"/>
<text y="18" font-size="22" font-weight="bold" text-anchor="middle" fill="#23324a" stroke="none">F</text>
</g>
</g><g class="kite" transform="translate(250,250)">
<rect x="-46" y="-46" width="92" height="92" rx="14" fill="#fcdfef"/>
<g fill="#ec66ad" stroke="#23324a" stroke-width="2" stroke-linejoin="round" stroke-linecap="round">
<g transform="rotate(14 0 -6)"><path d="M-22 2Q-20 20-30 32Q-12 26-12 10Q-8 24-14 41Q2 30 0 10Q8 24 6 40Q20 28 11 9Q20 16 25 31Q34 14 22 2Z"/>
<path d="M-22 6C-44-54 44-54 22 6Q0 16-22 6Z"/>
<path d="M-9-26h.1M9-26h.1" stroke="#fff" stroke-width="10"/><path d="M-8-26h.1M10-26h.1" stroke-width="4"/></g>
<circle cy="-6" r="13.5" fill="#fff" stroke="none"/>
<text y="2" font-size="22" font-weight="bold" text-anchor="middle" fill="#23324a" stroke="none">G</text>
</g>
</g><g class="flyer" transform="translate(250,550)">
<rect x="-46" y="-46" width="92" height="92" rx="14" fill="#fcdfef"/>
<g fill="#ec66ad" stroke="#23324a" stroke-width="2" stroke-linejoin="round" stroke-linecap="round">
<path d="M-7 26L-10 41H-16M7 26L10 41H16" fill="none" stroke-width="5"/>
<path d="M-12-3L-25 7L-18 16M12-3L25-8L30-21" fill="none" stroke-width="4.5"/>
<path d="M30-25Q31-36 40-41" fill="none" stroke-width="1.5"/>
<circle cx="30" cy="-24" r="6"/><circle cx="30" cy="-24" r="1.5" fill="#fff" stroke="none"/>
<path d="M-11-9H11Q15-9 16-3L19 28H-19L-16-3Q-15-9-11-9Z"/>
<circle cy="-22" r="13" fill="#dda679"/>
<path d="M-13-26A13 13 0 0 1 13-28L20-28Z"/>
<path d="M-3-21v.5M6-22v.5M-2-15.5Q2-12.5 6-16" fill="none"/>
<circle cy="10" r="13.5" fill="#fff" stroke="none"/>
<text y="18" font-size="22" font-weight="bold" text-anchor="middle" fill="#23324a" stroke="none">G</text>
</g>
</g><g class="kite" transform="translate(950,50)">
<rect x="-46" y="-46" width="92" height="92" rx="14" fill="#cff1f1"/>
<g fill="#12a9b0" stroke="#23324a" stroke-width="2" stroke-linejoin="round" stroke-linecap="round">
<g transform="rotate(14 0 -6)"><path d="M0 28Q0 42 12 38T30 34" fill="none"/>
<path d="M0-41L27-26V14L0 29L-27 14V-26Z"/>
<path d="M0-6V-41L27-26ZM0-6L27 14L0 29ZM0-6L-27 14V-26Z" fill="#fff" fill-opacity=".4" stroke-width="1"/></g>
<circle cy="-6" r="13.5" fill="#fff" stroke="none"/>
<text y="2" font-size="22" font-weight="bold" text-anchor="middle" fill="#23324a" stroke="none">H</text>
</g>
</g><g class="flyer" transform="translate(850,850)">
<rect x="-46" y="-46" width="92" height="92" rx="14" fill="#cff1f1"/>
<g fill="#12a9b0" stroke="#23324a" stroke-width="2" stroke-linejoin="round" stroke-linecap="round">
<path d="M-7 26L-10 41H-16M7 26L10 41H16" fill="none" stroke-width="5"/>
<path d="M-12-3L-25 7L-18 16M12-3L25-8L30-21" fill="none" stroke-width="4.5"/>
<path d="M30-25Q31-36 40-41" fill="none" stroke-width="1.5"/>
<circle cx="30" cy="-24" r="6"/><circle cx="30" cy="-24" r="1.5" fill="#fff" stroke="none"/>
<path d="M-11-9H11Q15-9 16-3L19 28H-19L-16-3Q-15-9-11-9Z"/>
<circle cy="-22" r="13" fill="#f3c9a5"/>
<path d="M-13-26A13 13 0 0 1 13-28L20-28Z"/>
<path d="M-3-21v.5M6-22v.5M-2-15.5Q2-12.5 6-16" fill="none"/>
<circle cy="10" r="13.5" fill="#fff" stroke="none"/>
<text y="18" font-size="22" font-weight="bold" text-anchor="middle" fill="#23324a" stroke="none">H</text>
</g>
</g><g class="kite" transform="translate(850,150)">
<rect x="-46" y="-46" width="92" height="92" rx="14" fill="#e8e0d7"/>
<g fill="#6f5a4b" stroke="#23324a" stroke-width="2" stroke-linejoin="round" stroke-linecap="round">
<g transform="rotate(14 0 -6)"><path d="M-4-37L0-44L4-37Z" fill="#f0c419" stroke-width="1"/>
<path d="M-8-23C-12-43 12-43 8-23Q36-32 43 4Q28-8 13 2L9 14L19 39L0 22L-19 39L-9 14L-13 2Q-28-8-43 4Q-36-32-8-23Z"/>
<path d="M-18-16Q-28-17-33-10M18-16Q28-17 33-10M-3.5-30h.1M3.5-30h.1" fill="none" stroke="#fff" stroke-width="2.5"/></g>
<circle cy="-6" r="13.5" fill="#fff" stroke="none"/>
<text y="2" font-size="22" font-weight="bold" text-anchor="middle" fill="#23324a" stroke="none">J</text>
</g>
</g><g class="flyer" transform="translate(650,850)">
<rect x="-46" y="-46" width="92" height="92" rx="14" fill="#e8e0d7"/>
<g fill="#6f5a4b" stroke="#23324a" stroke-width="2" stroke-linejoin="round" stroke-linecap="round">
<path d="M-7 26L-10 41H-16M7 26L10 41H16" fill="none" stroke-width="5"/>
<path d="M-12-3L-25 7L-18 16M12-3L25-8L30-21" fill="none" stroke-width="4.5"/>
<path d="M30-25Q31-36 40-41" fill="none" stroke-width="1.5"/>
<circle cx="30" cy="-24" r="6"/><circle cx="30" cy="-24" r="1.5" fill="#fff" stroke="none"/>
<path d="M-11-9H11Q15-9 16-3L19 28H-19L-16-3Q-15-9-11-9Z"/>
<circle cy="-22" r="13" fill="#a86f46"/>
<path d="M-13-26A13 13 0 0 1 13-28L20-28Z"/>
<path d="M-3-21v.5M6-22v.5M-2-15.5Q2-12.5 6-16" fill="none"/>
<circle cy="10" r="13.5" fill="#fff" stroke="none"/>
<text y="18" font-size="22" font-weight="bold" text-anchor="middle" fill="#23324a" stroke="none">J</text>
</g>
</g>
</g>
<rect width="600" height="600" rx="4" fill="none" stroke="#23324a" stroke-width="2.5"/></g>
<g id="legend" transform="translate(70 780)"><g transform="translate(0 0)">
<g transform="translate(18 20) scale(.42)"><g fill="#d7352f" stroke="#23324a" stroke-width="2" stroke-linejoin="round" stroke-linecap="round">
<g transform="rotate(14 0 -6)"><path d="M0 24Q-8 34 2 38T24 34" fill="none"/>
<path d="M-3 33L-10 29V38ZM-3 33L4 28V36ZM14 38L9 32L8 41ZM14 38L18 32L21 40Z" stroke-width="1"/>
<path d="M0-42L28-10L0 25L-28-10Z"/>
<path d="M0-42V-10H28ZM0 25V-10H-28Z" fill="#fff" fill-opacity=".4" stroke-width="1"/></g>
<circle cy="-6" r="13.5" fill="#fff" stroke="none"/>
<text y="2" font-size="22" font-weight="bold" text-anchor="middle" fill="#23324a" stroke="none">A</text>
</g></g>
<text x="43" y="16" font-size="14" font-weight="bold">Ada’s</text>
<text x="43" y="32" font-size="14">diamond</text>
</g><g transform="translate(124 0)">
<g transform="translate(18 20) scale(.42)"><g fill="#2565c9" stroke="#23324a" stroke-width="2" stroke-linejoin="round" stroke-linecap="round">
<g transform="rotate(14 0 -6)"><path d="M-23-30V28M0-22V38M23-30V28" fill="none"/>
<path d="M-23-32L0-40L23-32V-2L0 9L-23-2Z"/>
<path d="M-23 15L0 24L23 15V30L0 39L-23 30Z"/>
<path d="M-23-32L0-40L23-32L0-24ZM0 24L23 15V30L0 39Z" fill="#fff" fill-opacity=".4" stroke-width="1"/></g>
<circle cy="-6" r="13.5" fill="#fff" stroke="none"/>
<text y="2" font-size="22" font-weight="bold" text-anchor="middle" fill="#23324a" stroke="none">B</text>
</g></g>
<text x="43" y="16" font-size="14" font-weight="bold">Ben’s</text>
<text x="43" y="32" font-size="14">box</text>
</g><g transform="translate(248 0)">
<g transform="translate(18 20) scale(.42)"><g fill="#ee7c15" stroke="#23324a" stroke-width="2" stroke-linejoin="round" stroke-linecap="round">
<g transform="rotate(14 0 -6)"><path d="M17-6L40-25Q34-6 43 12ZM-10-23L6-36L11-18ZM-6 11L10 25L12 5Z"/>
<path d="M-41-11Q-8-42 27-6Q-8 30-41-1Z"/>
<path d="M-17-24Q-22-6-17 12M14-14Q19-6 14 2" fill="none" stroke="#fff"/>
<circle cx="-28" cy="-9" r="4" fill="#fff" stroke-width="1"/><path d="M-28-9h.1" stroke-width="3"/>
<path d="M41 11Q44 28 28 28T8 38" fill="none"/></g>
<circle cy="-6" r="13.5" fill="#fff" stroke="none"/>
<text y="2" font-size="22" font-weight="bold" text-anchor="middle" fill="#23324a" stroke="none">C</text>
</g></g>
<text x="43" y="16" font-size="14" font-weight="bold">Cleo’s</text>
<text x="43" y="32" font-size="14">carp</text>
</g><g transform="translate(372 0)">
<g transform="translate(18 20) scale(.42)"><g fill="#2e9440" stroke="#23324a" stroke-width="2" stroke-linejoin="round" stroke-linecap="round">
<g transform="rotate(14 0 -6)"><path d="M0 14Q-8 24 0 30T0 42M-14 14Q-20 24-13 30M14 14Q8 24 15 30" fill="none"/>
<path d="M0-40L39 17L0 13L-39 17Z"/>
<path d="M-23-6L-19 15L-39 17ZM23-6L19 15L39 17Z" fill="#fff" fill-opacity=".4" stroke-width="1"/></g>
<circle cy="-6" r="13.5" fill="#fff" stroke="none"/>
<text y="2" font-size="22" font-weight="bold" text-anchor="middle" fill="#23324a" stroke="none">D</text>
</g></g>
<text x="43" y="16" font-size="14" font-weight="bold">Dev’s</text>
<text x="43" y="32" font-size="14">delta</text>
</g><g transform="translate(496 0)">
<g transform="translate(18 20) scale(.42)"><g fill="#8544c2" stroke="#23324a" stroke-width="2" stroke-linejoin="round" stroke-linecap="round">
<g transform="rotate(14 0 -6)"><path d="M-1-22Q-3-34-10-39M1-22Q3-34 10-39M-20 26Q-26 34-18 42M20 26Q26 30 24 36" fill="none"/>
<path d="M0-6C-46-6-34 46-6 20ZM0-6C46-6 34 46 6 20Z"/>
<path d="M0-8C-22-52-62-24-26 3ZM0-8C22-52 62-24 26 3Z"/>
<path d="M0-22V20" stroke-width="6"/>
<path d="M-27-17h.1M27-17h.1M-19 15h.1M19 15h.1" stroke="#fff" stroke-width="8"/></g>
<circle cy="-6" r="13.5" fill="#fff" stroke="none"/>
<text y="2" font-size="22" font-weight="bold" text-anchor="middle" fill="#23324a" stroke="none">E</text>
</g></g>
<text x="43" y="16" font-size="14" font-weight="bold">Eve’s</text>
<text x="43" y="32" font-size="14">butterfly</text>
</g><g transform="translate(0 44)">
<g transform="translate(18 20) scale(.42)"><g fill="#f0c419" stroke="#23324a" stroke-width="2" stroke-linejoin="round" stroke-linecap="round">
<g transform="rotate(14 0 -6)"><path d="M0 12Q-8 24 0 30T2 42" fill="none"/>
<path d="M0-43L11-21L36-18L18 0L22 25L0 13L-22 25L-18 0L-36-18L-11-21Z"/>
<path d="M0-6V-43L11-21ZM0-6L36-18L18 0ZM0-6L22 25L0 13ZM0-6L-22 25L-18 0ZM0-6L-36-18L-11-21Z" fill="#fff" fill-opacity=".5" stroke="none"/></g>
<circle cy="-6" r="13.5" fill="#fff" stroke="none"/>
<text y="2" font-size="22" font-weight="bold" text-anchor="middle" fill="#23324a" stroke="none">F</text>
</g></g>
<text x="43" y="16" font-size="14" font-weight="bold">Finn’s</text>
<text x="43" y="32" font-size="14">star</text>
</g><g transform="translate(124 44)">
<g transform="translate(18 20) scale(.42)"><g fill="#ec66ad" stroke="#23324a" stroke-width="2" stroke-linejoin="round" stroke-linecap="round">
<g transform="rotate(14 0 -6)"><path d="M-22 2Q-20 20-30 32Q-12 26-12 10Q-8 24-14 41Q2 30 0 10Q8 24 6 40Q20 28 11 9Q20 16 25 31Q34 14 22 2Z"/>
<path d="M-22 6C-44-54 44-54 22 6Q0 16-22 6Z"/>
<path d="M-9-26h.1M9-26h.1" stroke="#fff" stroke-width="10"/><path d="M-8-26h.1M10-26h.1" stroke-width="4"/></g>
<circle cy="-6" r="13.5" fill="#fff" stroke="none"/>
<text y="2" font-size="22" font-weight="bold" text-anchor="middle" fill="#23324a" stroke="none">G</text>
</g></g>
<text x="43" y="16" font-size="14" font-weight="bold">Gus’s</text>
<text x="43" y="32" font-size="14">octopus</text>
</g><g transform="translate(248 44)">
<g transform="translate(18 20) scale(.42)"><g fill="#12a9b0" stroke="#23324a" stroke-width="2" stroke-linejoin="round" stroke-linecap="round">
<g transform="rotate(14 0 -6)"><path d="M0 28Q0 42 12 38T30 34" fill="none"/>
<path d="M0-41L27-26V14L0 29L-27 14V-26Z"/>
<path d="M0-6V-41L27-26ZM0-6L27 14L0 29ZM0-6L-27 14V-26Z" fill="#fff" fill-opacity=".4" stroke-width="1"/></g>
<circle cy="-6" r="13.5" fill="#fff" stroke="none"/>
<text y="2" font-size="22" font-weight="bold" text-anchor="middle" fill="#23324a" stroke="none">H</text>
</g></g>
<text x="43" y="16" font-size="14" font-weight="bold">Hana’s</text>
<text x="43" y="32" font-size="14">hexagon</text>
</g><g transform="translate(372 44)">
<g transform="translate(18 20) scale(.42)"><g fill="#6f5a4b" stroke="#23324a" stroke-width="2" stroke-linejoin="round" stroke-linecap="round">
<g transform="rotate(14 0 -6)"><path d="M-4-37L0-44L4-37Z" fill="#f0c419" stroke-width="1"/>
<path d="M-8-23C-12-43 12-43 8-23Q36-32 43 4Q28-8 13 2L9 14L19 39L0 22L-19 39L-9 14L-13 2Q-28-8-43 4Q-36-32-8-23Z"/>
<path d="M-18-16Q-28-17-33-10M18-16Q28-17 33-10M-3.5-30h.1M3.5-30h.1" fill="none" stroke="#fff" stroke-width="2.5"/></g>
<circle cy="-6" r="13.5" fill="#fff" stroke="none"/>
<text y="2" font-size="22" font-weight="bold" text-anchor="middle" fill="#23324a" stroke="none">J</text>
</g></g>
<text x="43" y="16" font-size="14" font-weight="bold">Jo’s</text>
<text x="43" y="32" font-size="14">swallow</text>
</g></g>
<g id="grade" transform="translate(70 915)"><g stroke="#23324a" stroke-width="1.5" stroke-linejoin="round" stroke-linecap="round">
<path d="M4 8V76" stroke-width="3.5"/>
<g transform="translate(4 12) rotate(0)"><path d="M10-14L0 0L10 14" fill="none"/><path d="M10 -14l17 2V12l-17 2Z" fill="#ee5a24"/><path d="M27 -12l17 2V10l-17 2Z" fill="#ee5a24"/><path d="M44 -10l17 2V8l-17 2Z" fill="#ee5a24"/><path d="M61 -8l17 2V6l-17 2Z" fill="#ee5a24"/></g>
</g>
<text x="100" y="26" font-size="28" font-weight="bold">Stormy</text>
<text x="100" y="49" font-size="15">Grade 4 of 4: the strings take 20 detours.</text>
<text x="100" y="68" font-size="13">A detour is a step away from the flyer.</text></g>
<g id="answer" transform="translate(670 1024) rotate(180)">
<rect width="150" height="150" rx="4" fill="#fff"/>
<g class="grid" transform="scale(0.15000)">
<path d="M100 0V1000M0 100H1000M200 0V1000M0 200H1000M300 0V1000M0 300H1000M400 0V1000M0 400H1000M500 0V1000M0 500H1000M600 0V1000M0 600H1000M700 0V1000M0 700H1000M800 0V1000M0 800H1000M900 0V1000M0 900H1000" fill="none" stroke="#9fb6cf" stroke-width="2"/>
<polyline points="850,250 850,350 850,450 850,550 750,550 750,650 750,750 750,850 750,950 850,950 950,950 950,850 950,750" fill="none" stroke="#8795a8" stroke-width="16" stroke-linejoin="round"/><g class="end" transform="translate(850,250)">
<circle r="43"/>
<text y="24" font-size="68" font-weight="bold" text-anchor="middle" fill="#fff">A</text>
</g><g class="end" transform="translate(950,750)">
<circle r="43"/>
<text y="24" font-size="68" font-weight="bold" text-anchor="middle" fill="#fff">A</text>
</g><polyline points="550,350 550,450 550,550 550,650 550,750 550,850 450,850 350,850 250,850 150,850 150,750" fill="none" stroke="#8795a8" stroke-width="16" stroke-linejoin="round"/><g class="end" transform="translate(550,350)">
<circle r="43"/>
<text y="24" font-size="68" font-weight="bold" text-anchor="middle" fill="#fff">B</text>
</g><g class="end" transform="translate(150,750)">
<circle r="43"/>
<text y="24" font-size="68" font-weight="bold" text-anchor="middle" fill="#fff">B</text>
</g><polyline points="650,350 650,450 650,550 650,650 650,750" fill="none" stroke="#8795a8" stroke-width="16" stroke-linejoin="round"/><g class="end" transform="translate(650,350)">
<circle r="43"/>
<text y="24" font-size="68" font-weight="bold" text-anchor="middle" fill="#fff">C</text>
</g><g class="end" transform="translate(650,750)">
<circle r="43"/>
<text y="24" font-size="68" font-weight="bold" text-anchor="middle" fill="#fff">C</text>
</g><polyline points="450,550 450,650 450,750 350,750 250,750" fill="none" stroke="#8795a8" stroke-width="16" stroke-linejoin="round"/><g class="end" transform="translate(450,550)">
<circle r="43"/>
<text y="24" font-size="68" font-weight="bold" text-anchor="middle" fill="#fff">D</text>
</g><g class="end" transform="translate(250,750)">
<circle r="43"/>
<text y="24" font-size="68" font-weight="bold" text-anchor="middle" fill="#fff">D</text>
</g><polyline points="450,350 450,450 350,450 350,550 350,650 250,650 150,650 150,550 150,450 150,350 150,250 150,150 250,150 350,150 450,150 550,150 650,150 750,150 750,250 750,350 750,450" fill="none" stroke="#8795a8" stroke-width="16" stroke-linejoin="round"/><g class="end" transform="translate(450,350)">
<circle r="43"/>
<text y="24" font-size="68" font-weight="bold" text-anchor="middle" fill="#fff">E</text>
</g><g class="end" transform="translate(750,450)">
<circle r="43"/>
<text y="24" font-size="68" font-weight="bold" text-anchor="middle" fill="#fff">E</text>
</g><polyline points="650,250 550,250 450,250 350,250 350,350" fill="none" stroke="#8795a8" stroke-width="16" stroke-linejoin="round"/><g class="end" transform="translate(650,250)">
<circle r="43"/>
<text y="24" font-size="68" font-weight="bold" text-anchor="middle" fill="#fff">F</text>
</g><g class="end" transform="translate(350,350)">
<circle r="43"/>
<text y="24" font-size="68" font-weight="bold" text-anchor="middle" fill="#fff">F</text>
</g><polyline points="250,250 250,350 250,450 250,550" fill="none" stroke="#8795a8" stroke-width="16" stroke-linejoin="round"/><g class="end" transform="translate(250,250)">
<circle r="43"/>
<text y="24" font-size="68" font-weight="bold" text-anchor="middle" fill="#fff">G</text>
</g><g class="end" transform="translate(250,550)">
<circle r="43"/>
<text y="24" font-size="68" font-weight="bold" text-anchor="middle" fill="#fff">G</text>
</g><polyline points="950,50 950,150 950,250 950,350 950,450 950,550 950,650 850,650 850,750 850,850" fill="none" stroke="#8795a8" stroke-width="16" stroke-linejoin="round"/><g class="end" transform="translate(950,50)">
<circle r="43"/>
<text y="24" font-size="68" font-weight="bold" text-anchor="middle" fill="#fff">H</text>
</g><g class="end" transform="translate(850,850)">
<circle r="43"/>
<text y="24" font-size="68" font-weight="bold" text-anchor="middle" fill="#fff">H</text>
</g><polyline points="850,150 850,50 750,50 650,50 550,50 450,50 350,50 250,50 150,50 50,50 50,150 50,250 50,350 50,450 50,550 50,650 50,750 50,850 50,950 150,950 250,950 350,950 450,950 550,950 650,950 650,850" fill="none" stroke="#8795a8" stroke-width="16" stroke-linejoin="round"/><g class="end" transform="translate(850,150)">
<circle r="43"/>
<text y="24" font-size="68" font-weight="bold" text-anchor="middle" fill="#fff">J</text>
</g><g class="end" transform="translate(650,850)">
<circle r="43"/>
<text y="24" font-size="68" font-weight="bold" text-anchor="middle" fill="#fff">J</text>
</g>
</g>
<rect width="150" height="150" rx="4" fill="none" stroke="#23324a" stroke-width="2.5"/>
<text x="158" y="12" font-size="13">Answer key</text>
</g>
<text x="70" y="1022" font-size="13">10 × 10, seed 1</text>
</svg>
