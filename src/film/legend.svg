<g transform="translate(646 626)" font-size="14">
<path class="meeting" d="M0 0h26"/><text class="note" x="36" y="5">a meeting</text>
<path class="link carried" d="M210 0h24"/><text class="note" x="246" y="5">an earliest chain</text>
<path class="link key" d="M400 0h24"/><text class="note" x="436" y="5">mattered most</text>
<path class="waiting" d="M0 24h26"/><text class="note" x="36" y="29">has it, but must wait</text>
<path class="ready" d="M210 24h26"/><text class="note" x="246" y="29">can pass it on</text>
<ellipse class="dependent" cx="413" cy="24" rx="13" ry="5"/><text class="note" x="436" y="29">would miss out without it</text>
</g>
