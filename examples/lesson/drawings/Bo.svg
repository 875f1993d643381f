<svg xmlns='http://www.w3.org/2000/svg' width='1100' height='674' viewBox='0 0 1100 674'>
<title>Friday&#39;s race</title>
<style>
text { font: 14px Helvetica, Arial, sans-serif; fill: #16202c }
.title { font-size: 26px; font-weight: bold }
.note { fill: #566270 }
.tick { font-size: 11px; fill: #46515e }
.grid { stroke: #e8ecf1 }
.obstacle { fill: #cfd6df; stroke: #8894a2; stroke-width: 1.5 }
.number { fill: #566270; text-anchor: middle }
.post { fill: #fff; stroke: #16202c; stroke-width: 2 }
.place { font-weight: bold; text-anchor: middle; stroke: #fff; stroke-width: 4; paint-order: stroke }
</style>

<clipPath id='view'><rect width='1040' height='560'/></clipPath>
<rect width='1100' height='674' fill='#f3f5f8'/>
<text class='title' x='30' y='44'>Friday&#39;s race</text>
<text class='note' x='30' y='68'>Friction 0.1. Draw your fastest slide as one unbroken line from Start to Finish, without touching an obstacle.</text>
<g transform='translate(30 84)' clip-path='url(#view)'>
<rect width='1040' height='560' fill='#fff'/>
<line class='grid' x1='88.4' x2='88.4' y2='560'/><line class='grid' x1='211.7' x2='211.7' y2='560'/><line class='grid' x1='335' x2='335' y2='560'/><line class='grid' x1='458.3' x2='458.3' y2='560'/><line class='grid' x1='581.7' x2='581.7' y2='560'/><line class='grid' x1='705' x2='705' y2='560'/><line class='grid' x1='828.3' x2='828.3' y2='560'/><line class='grid' x1='951.6' x2='951.6' y2='560'/><line class='grid' y1='477.6' x2='1040' y2='477.6'/><line class='grid' y1='354.3' x2='1040' y2='354.3'/><line class='grid' y1='231' x2='1040' y2='231'/><line class='grid' y1='107.7' x2='1040' y2='107.7'/><circle class='obstacle' cx='359.7' cy='237.1' r='40.1'/>
<path class='obstacle' d='M581.7 724.3H655.7V329.6H581.7Z'/>
<text class='tick' x='92.4' y='554'>-2 m</text>
<text class='tick' x='215.7' y='554'>0 m</text>
<text class='tick' x='339' y='554'>2 m</text>
<text class='tick' x='462.3' y='554'>4 m</text>
<text class='tick' x='585.7' y='554'>6 m</text>
<text class='tick' x='709' y='554'>8 m</text>
<text class='tick' x='832.3' y='554'>10 m</text>
<text class='tick' x='955.6' y='554'>12 m</text>
<text class='tick' x='5' y='473.6'>-2 m</text>
<text class='tick' x='5' y='350.3'>0 m</text>
<text class='tick' x='5' y='227'>2 m</text>
<text class='tick' x='5' y='103.7'>4 m</text>
<text class='number' x='359.7' y='242.1'>1</text>
<text class='number' x='618.7' y='449.8'>2</text>

</g>
<circle id='start' class='post' cx='241.70407279999893' cy='129.99999999999997' r='14'/>
<text class='place' x='241.70407279999893' y='107.99999999999997'>Start</text>
<circle id='finish' class='post' cx='858.2959272000011' cy='376.63674176000086' r='14'/>
<text class='place' x='858.2959272000011' y='354.63674176000086'>Finish</text>

<path fill='none' stroke='#1d6fd1' stroke-width='2' d='M245,133 C248,315 303,389 427,395 S735,401 852,377'/>
</svg>
