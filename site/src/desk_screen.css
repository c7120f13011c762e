header { justify-content: space-between; align-items: end }
.desk { display: grid; grid-template-columns: minmax(0, 1fr) 27rem; gap: 2rem; align-items: start }
.easel { --gap: .5rem; position: sticky; top: 4.5rem }
.upload-queue { max-height: 9rem; overflow-y: auto }
.upload-queue:empty { display: none }

@media (max-width: 56rem) {
  .desk { grid-template-columns: minmax(0, 1fr); gap: 1rem }
  .easel { position: static }
}
