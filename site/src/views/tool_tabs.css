.tool-bar { display: flex; flex-wrap: wrap; align-items: center; gap: 0 24px; min-height: 40px; padding: 0 124px 0 14px }
.tool-bar :global([role="tablist"]) { border: 0; box-shadow: none }
.tool-bar p { margin: 6px 0; font-size: 12px }
.tool-panel { display: flex; flex-direction: column; gap: 9px; min-height: 100%; margin: 0; padding: 8px 14px 14px; outline-offset: -2px }
.controls { display: contents }
