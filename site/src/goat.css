.goat {
  stroke: var(--ink);
  stroke-width: 1.8;
}

.shadow {
  fill: rgb(30 50 20 / 0.18);
  stroke: none;
}

.coat {
  fill: #fffdf8;
}

.patch {
  fill: #c98f5a;
}

.horn {
  fill: #e3cf9f;
}

.hoof {
  fill: var(--ink);
}

.bell {
  fill: #ffd35c;
}

.dip {
  stroke: none;
}

.collar {
  stroke: #d1553b;
  stroke-width: 4.5;
}

.lead {
  stroke: #d1553b;
  stroke-width: 2.5;
}

.eye circle {
  fill: #ffe9a8;
  stroke-width: 1.3;
}

.eye path {
  stroke-width: 2.6;
}

.head {
  transform-origin: -32px -12px;
}

.jaw {
  transform-origin: -22px -8px;
}

.beard {
  transform-origin: -10px 0;
}

.tail {
  transform-origin: -85px 5px;
}

.eye {
  transform-origin: -19px -20px;
}

@media (prefers-reduced-motion: no-preference) {
  .eye {
    animation: blink 5s infinite;
  }

  .walking .leg {
    animation: swing 0.18s infinite alternate ease-in-out;
  }

  .walking .leg.offbeat {
    animation-direction: alternate-reverse;
  }

  .chewing .jaw {
    animation: chew 0.14s infinite alternate;
  }

  .chewing .head {
    animation: chew 0.42s infinite alternate;
  }

  .chewing .tail, .painting .beard {
    animation: swing 0.15s infinite alternate ease-in-out;
  }
}

@keyframes swing {
  from { rotate: -20deg; }
  to { rotate: 20deg; }
}

@keyframes chew {
  to { rotate: 14deg; }
}

@keyframes blink {
  0%, 96%, 100% { scale: 1 1; }
  98% { scale: 1 0.1; }
}
