<defs>
<path id="bubble" d="M-6-10h12a7 7 0 0 1 7 7v4a7 7 0 0 1-7 7h-3l-5 5v-5h-4a7 7 0 0 1-7-7v-4a7 7 0 0 1 7-7z"/>
<g id="rumor"><use href="#bubble" fill="#fff3cf"/><path d="M0-6v5M0 4v.1" stroke="#141a30" stroke-width="3" stroke-linecap="round"/></g>
<g id="token" fill="#1f8a4c"><circle r="12" fill="#fff3cf" stroke="#ffc94d" stroke-width="2"/><circle cx="-4" r="3.6"/><circle cx="4" r="3.6"/><circle cy="-4" r="3.6"/><circle cy="4" r="3.6"/></g>
<path id="waiting" d="M-7-9h14l-14 18h14z" fill="#3f8fb0" stroke="#7fd0f0" stroke-width="2" stroke-linejoin="round"/>
<text id="forgotten" class="note centered" y="9" font-size="24" font-weight="bold">?</text>
</defs>
