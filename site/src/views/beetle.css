.definitions { position: absolute; width: 0; height: 0; }
.thumbnail { display: block; width: 100%; }

.shell-green { --shell: #1f8f5a; --chitin: #17402e; --marking: #f6eab4; }
.shell-blue { --shell: #2766c0; --chitin: #182d52; --marking: #e4f1f8; }
.shell-violet { --shell: #7b43ad; --chitin: #35204d; --marking: #f7df9a; }
.shell-red { --shell: #d33a28; --chitin: #451a15; --marking: #1e1412; }
.shell-copper { --shell: #b4632d; --chitin: #4a2814; --marking: #fbe8c4; }
.shell-gold { --shell: #e8b520; --chitin: #4d3910; --marking: #2a1e0c; }
.shell-black { --shell: #2b2b31; --chitin: #1d1c20; --marking: #f0b440; }

.limb {
  fill: none;
  stroke: var(--chitin);
  stroke-width: 1.7;
  stroke-linecap: round;
  stroke-linejoin: round;
}

.thighs { stroke-width: 6.5; }
.shins { stroke-width: 3.6; }
.chitin { fill: var(--chitin); stroke: var(--chitin); stroke-linejoin: round; }
.dark-part { fill: #14110f; }
.carapace { fill: var(--shell); }
.markings { fill: var(--marking); fill-rule: evenodd; }
.grooves { fill: none; stroke: #0003; stroke-width: 0.7; stroke-dasharray: 1.4 1.4; }
.sheen { stroke: var(--chitin); stroke-width: 1.1; stroke-linejoin: round; }
