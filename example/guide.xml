<?xml version="1.0" encoding="UTF-8"?>
<!DOCTYPE guide SYSTEM "guide.dtd" [<!ENTITY pump "P&#8209;40 pump">]>
<guide>
  <title>Servicing the &pump;</title>
  <chapter id="drain">
    <para>Close the valve, as in <see chapter="valves"/>.</para>
  </chapter>
  <chapter id="drain">
    <title>Seals &amp; rings</title>
    <para>Lift the cover.</para>
    <note><![CDATA[Keep the pressure < 2 bar.]]></note>
    <para>Replace the seal.</para>
    <para>Refit the cover.</para>
  </chapter>
</guide>
