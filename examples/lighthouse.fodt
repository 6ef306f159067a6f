<?xml version="1.0" encoding="UTF-8"?>
<office:document xmlns:office="urn:oasis:names:tc:opendocument:xmlns:office:1.0" xmlns:text="urn:oasis:names:tc:opendocument:xmlns:text:1.0" xmlns:style="urn:oasis:names:tc:opendocument:xmlns:style:1.0" xmlns:fo="urn:oasis:names:tc:opendocument:xmlns:xsl-fo-compatible:1.0" xmlns:dc="http://purl.org/dc/elements/1.1/" office:version="1.3" office:mimetype="application/vnd.oasis.opendocument.text">
 <office:styles>
  <style:default-style style:family="paragraph"><style:text-properties fo:font-size="12pt"/></style:default-style>
  <style:style style:name="Standard" style:family="paragraph"/>
 </office:styles>
 <office:automatic-styles>
  <style:style style:name="P1" style:family="paragraph" style:parent-style-name="Standard"><style:paragraph-properties fo:text-indent="0.5in"/></style:style>
  <style:style style:name="P2" style:family="paragraph" style:parent-style-name="Standard"><style:paragraph-properties fo:text-align="center"/></style:style>
  <style:style style:name="P3" style:family="paragraph" style:parent-style-name="Standard"><style:paragraph-properties fo:text-align="center" fo:break-before="page"/></style:style>
  <style:style style:name="P4" style:family="paragraph" style:parent-style-name="Standard"><style:paragraph-properties fo:text-align="center"/><style:text-properties fo:font-size="18pt"/></style:style>
  <style:style style:name="P5" style:family="paragraph" style:parent-style-name="Standard"><style:paragraph-properties fo:margin-left="1in"/><style:text-properties fo:font-style="italic"/></style:style>
  <style:style style:name="T1" style:family="text"><style:text-properties fo:font-style="italic"/></style:style>
 </office:automatic-styles>
 <office:body>
  <office:text>
   <text:tracked-changes>
    <text:changed-region xml:id="ct1" text:id="ct1">
     <text:deletion>
      <office:change-info><dc:creator>Ed Marsh</dc:creator><dc:date>2026-11-02T10:15:00</dc:date></office:change-info>
      <text:p text:style-name="P1">stubborn</text:p>
     </text:deletion>
    </text:changed-region>
    <text:changed-region xml:id="ct2" text:id="ct2">
     <text:insertion>
      <office:change-info><dc:creator>Ed Marsh</dc:creator><dc:date>2026-11-02T10:15:00</dc:date></office:change-info>
     </text:insertion>
    </text:changed-region>
    <text:changed-region xml:id="ct3" text:id="ct3">
     <text:insertion>
      <office:change-info><dc:creator>Nora Vale</dc:creator><dc:date>2026-11-05T21:40:00</dc:date></office:change-info>
     </text:insertion>
    </text:changed-region>
   </text:tracked-changes>
   <text:p text:style-name="Standard">Nora Vale</text:p>
   <text:p text:style-name="Standard">12 Harbor St.</text:p>
   <text:p text:style-name="Standard"/>
   <text:p text:style-name="P4">The Unlit Lamp</text:p>
   <text:p text:style-name="P3">CHAPTER ONE</text:p>
   <text:p text:style-name="P2">Landfall</text:p>
   <text:p text:style-name="P1"/>
   <text:p text:style-name="P1">The <text:span text:style-name="T1">Marguerite</text:span> put Ida ashore at dusk, with one trunk and a <text:change text:change-id="ct1"/><text:change-start text:change-id="ct2"/>recalcitrant<text:change-end text:change-id="ct2"/> goat.<office:annotation>
     <dc:creator>Nora Vale</dc:creator>
     <text:p>Remember that the goat finds the body.</text:p>
    </office:annotation></text:p>
   <text:p text:style-name="P1">“You’ll find the keeper up top,” the boatman said. “He’s *always* up top.”</text:p>
   <text:p text:style-name="P2">* * *</text:p>
   <text:p text:style-name="P1">Nobody was up top. A note had been pinned to the lamp room door.</text:p>
   <text:p text:style-name="P1"/>
   <text:p text:style-name="P5">Gone for oil. Do not light her, whatever you see.</text:p>
   <text:p text:style-name="P1"/>
   <text:p text:style-name="P1">The oil store was full.<text:change-start text:change-id="ct3"/> She counted the cans twice.<text:change-end text:change-id="ct3"/></text:p>
   <text:p text:style-name="P3">CHAPTER TWO</text:p>
   <text:p text:style-name="P2">What She Saw</text:p>
   <text:p text:style-name="P1"/>
   <text:p text:style-name="P1">At midnight there was a ship, and it was making straight for the rocks.</text:p>
   <text:p text:style-name="P1">Ida stood with the matches in her hand.</text:p>
   <text:p text:style-name="P2">* * *</text:p>
   <text:p text:style-name="P1">Morning came up clean and empty. There was no wreck on the rocks, and no rope or plank on the shore, but a line of wet footprints led from the water to her door.</text:p>
   <text:p text:style-name="P1">They did not lead away.</text:p>
  </office:text>
 </office:body>
</office:document>
