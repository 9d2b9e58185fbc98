@import "stet/look";

@palette { color: #f2b632; gray: cool }

:root {
  --spacing: 3.5px;
  --safety-yellow: #f2b632;
}

/* A stage has the same color wherever it's shown, and so does its bay. */
.tone-rolling { --tone: #6fcf9b }
.tone-welding { --tone: #f59e5b }
.tone-repair { --tone: #ff6b5e }
.tone-inspection { --tone: #c49bf5 }
.tone-polishing { --tone: #e8df9a }
.tone-water_test { --tone: #5cb8f5 }
.tone-parking, .tone-finished { --tone: #a9b6c3 }

/* Sparks fly only while time passes. */
.is-running { --work-state: running }
