.face { display: block; overflow: visible; --ink: #33262a; --ear: var(--fur); --eye: var(--ink); }

.bear { --fur: #9a6644; --patch: #ecd0ab; --inner-ear: #ecd0ab; }
.ox { --fur: #7b8799; --patch: #f0cdbf; }
.panda { --fur: #fffdf8; --patch: #454050; --ear: #454050; --inner-ear: #454050; --eye: #fff; }
.fox { --fur: #ec8340; --patch: #fff4e4; --inner-ear: #6e3b24; }
.rabbit { --fur: #e9e0ee; --inner-ear: #f3adba; }
.chick { --fur: #fbd253; }

.fur { fill: var(--fur); }
.ear { fill: var(--ear); }
.horn { fill: #ecdcb8; }
.fur, .ear, .horn { stroke: #33262a30; stroke-width: 1.5; }
.inner-ear { fill: var(--inner-ear); }
.patch { fill: var(--patch); }
.nose { fill: var(--ink); }
.beak { fill: #e9782b; }
.blush { fill: #f2707a; opacity: 0.2; transition: opacity 0.15s; }
.humming .blush { opacity: 0.65; }

.line, .dots { fill: none; stroke: var(--ink); stroke-width: 2.4; stroke-linecap: round; }
.dots { stroke-width: 6.5; }
.eyes { stroke: var(--eye); }
